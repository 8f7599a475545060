// Decides when the broker is short of memory, and when it's full.
//
// There are two measures, each a percentage of the process's limit. Our *estimate* is what the
// facts need, plus the reserve. The *runtime's count* has every page that anything is left on, so
// room that's freed here and there doesn't show, though any fact can use it. It has part of each
// connection too. So the broker goes by its estimate, and only by the runtime's count when the
// process is about to run out.
//
// By either measure, memory is *short* before the broker is *full*. A shortage makes it forget
// changes that a dispatcher has yet to hear, and a full broker refuses new facts.
import runtime
import ./board

// The facts leave this much for the rest: the connections, the last changes, and the tables, which
// stay as large as they've ever been.
const reserve = 10 << 20

// From this count on, the runtime panics in any change that adds a row. We don't choose it.
const runtime_panics_at = 75

// New facts are refused from here. The margin leaves enough for all the facts of a job.
const full_by_estimate = 70
const full_by_runtime = runtime_panics_at - 1

// Memory is short well before that, so that the history never takes the room that facts or
// connections will need.
const short_by_estimate = 60
const short_by_runtime = 70

// Stuck dispatchers are cut off once the runtime's count and the reserve together come to this.
// It's a point under full, so that they give up their room while new facts still have all of the
// reserve to go into.
const down_to_reserve = full_by_runtime - 1

// `fact_bytes` leaves out the history, since that can be forgotten to make room.
pub fn has_room_for_a_fact(fact_bytes: Int) -> Bool {
  estimated_percent(fact_bytes) < full_by_estimate and runtime_percent(0) < full_by_runtime
}

// `bytes` is what the facts and their history need.
pub fn is_short(bytes: Int) -> Bool {
  estimated_percent(bytes) >= short_by_estimate or runtime_percent(0) >= short_by_runtime
}

pub fn is_down_to_reserve() -> Bool { runtime_percent(reserve) >= down_to_reserve }

// However full the process is, a connection may use about a seventieth of its limit. It takes up to
// 100 bytes to hold on to a fact, and larger batches need fewer searches.
pub fn purge_batch_size() -> Size {
  limit = runtime.read(:memory_limit) else return board.max_facts
  limit / 10_000
}

// How much of the process's limit these bytes and the reserve come to.
fn estimated_percent(bytes: Int) -> Int {
  claim result == 0 or any runtime.read(what) returned some(limit) {
    what == :memory_limit and result == 100 * (bytes + min(10 << 20, limit / 3)) / limit
  }

  limit = runtime.read(:memory_limit) else return 0
  100 * (bytes + min(reserve, limit / 3)) / limit
}

// How much of the process's limit the runtime counts as long-lived. `set_aside` counts too, up to a
// third of the limit.
fn runtime_percent(set_aside: Size) -> Int {
  claim result == 0 or any runtime.read(what) returned some(limit) {
    what == :memory_limit and any runtime.read(other) returned some(used) {
      other == :memory_long_lived and result == 100 * (used + min(set_aside, limit / 3)) / limit
    }
  }

  limit = runtime.read(:memory_limit) else return 0
  used = runtime.read(:memory_long_lived) else return 0
  100 * (used + min(set_aside, limit / 3)) / limit
}
