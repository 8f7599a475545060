// The two reasons why the broker forgets a change before the history is full: every dispatcher has
// heard it, which harms nobody, or memory is short, which can cost a dispatcher its connection.
part of broker

// This is woken when a shortage makes the broker forget changes.
const shortage_struck = tasks.Notify.new()

// Each request begins with this, so the history is only long while a dispatcher is behind.
pub fn forget_heard_changes() {
  claim before Board.shorten_history(_, position) {
    last bookmarks.earliest() returned heard and position == heard
  }

  // Finding the earliest bookmark visits every dispatcher's, which most requests can do without.
  if not shared_state.read(Shared, state => state.board.has_long_history()) { return }
  heard = bookmarks.earliest()
  while shared_state.read(Shared, state => state.board.can_shorten_history(heard)) {
    _ = change(state => state.shorten_history(heard))
  }
}

// Forgets changes for as long as memory is short, whether or not they've been heard.
fn relieve_shortage() {
  // **Behind.** Unless memory is short, a dispatcher may fall the whole 200,000 changes behind.
  // Connections don't make it short, unless the process is about to run out.
  claim before History.forget_oldest(_) {
    (last memory.estimated_percent(bytes) returned estimate
        and estimate >= 60
        and last bytes_with_history() returned needed
        and needed == bytes)
      or (last memory.runtime_percent(0) returned count and count >= 70)
  }

  while memory.is_short(bytes_with_history())
      and change(state => state.shorten_history(state.board.history.end)) {
    shortage_struck.wake_all()
  }
}

fn bytes_with_history() -> Int {
  shared_state.read(Shared, state => state.board.bytes_needed + state.board.history.bytes_needed)
}

// Waits until the facts as they were at this position can no longer be kept in memory: the changes
// that follow have been forgotten, and only the reserve is left.
pub fn wait_until_room_is_needed(position: Int) {
  _ = shortage_struck.wait_until(forever, () => {
    position < shared_state.read(Shared, state => state.board.history.earliest)
      and memory.is_down_to_reserve()
  })
}
