// Shares the board among the connections, and keeps it in step with the clock.
import runtime
import shared_state { SharedState }
import tasks
import ./board { Board, Snapshot }
import ./bookmarks
import ./facts { Fact }
import ./history { Change, History }
import ./jobs { JobBoard, Words }
import ./patterns { Choice }
import ./queries { Query }
import ./rejection { Rejection }
import ./taken

pub shared port Shared = SharedState<JobBoard>

// This is woken whenever the history grows, and when the timer fails to expire a fact.
pub const news_arrived = tasks.Notify.new()
const timer_moved_up = tasks.Notify.new()
const history_trimmed = tasks.Notify.new()

pub fn new() -> SharedState<JobBoard> { shared_state.new(JobBoard(), JobBoard.visit_tables) }

// Runs `work` in a task that holds nothing else, and fails with a StopReport if that's stopped.
// Other tasks get a turn before this returns, so what has to happen together goes in one call.
pub fn in_own_task<R: Copy + Owned, E: Copy>(work: concurrent fn() -> R fails E) -> R
    fails E | tasks.StopReport {
  tasks.isolated(work)
}

// A fact with no lifetime stays until it's withdrawn.
pub fn publish(fact: Fact, lifetime: Duration?) {
  // A renewal is never refused, or a hold could run out for want of room.
  needs_room = is_new(fact) and not taken.is_reserved(fact)
  if needs_room and not make_room_for_a_fact() { fail Rejection.too_many_facts }
  deadline = deadline_after(lifetime)
  change(state => state.publish(fact, deadline))
}

pub fn withdraw(fact: Fact) {
  trim_history()  // A withdrawal adds to the history too, but it's never refused.
  change(state => state.withdraw(fact))
}

pub fn purge(word: Text) {
  claim before JobBoard.start_purge(_, started, _) { started == word }
  claim if succeeds { JobBoard.start_purge returned _ and finish_purge returned _ }

  trim_history()
  batch_size = purge_batch_size()
  change(state => state.start_purge(word, batch_size))
  finish_purge()
}

// This never waits, so others only find a purge to finish if its own connection was stopped.
pub fn finish_purge() {
  claim last JobBoard.is_purging(_) returned false

  while is_purging() {
    batch_size = purge_batch_size()
    change(state => state.continue_purge(batch_size))
  }
}

pub fn check_free(job: Text, words: Words) {
  shared_state.read(Shared, state => state.check_free(job, words))
}

// `position` is where in the history the load was found to fit, which has to be its end.
pub fn start_job(job: Text, words: Words, lifetime: Duration?, position: Int) {
  if not make_room_for_a_fact() { fail Rejection.too_many_facts }
  deadline = deadline_after(lifetime)
  change(state => {
    if state.board.history.end != position { panic("the load may no longer fit") }
    state.start(job, words, deadline)
  })
}

pub fn renew(job: Text, lifetime: Duration) {
  deadline = deadline_after(lifetime)
  change(state => state.renew(job, deadline))
}

pub fn release(job: Text) {
  trim_history()
  change(state => state.release(job))
}

pub fn snapshot(query: Query, choice: Choice) -> Snapshot {
  shared_state.read(Shared, state => state.board.snapshot(query, choice))
}

pub fn end_of_history() -> Int { shared_state.read(Shared, state => state.board.history.end) }

// Whether an expiry or a purge is due to make a change.
pub fn is_change_due() -> Bool { next_timer() <= Clock.monotonic() or is_purging() }

pub fn changes_between(from: Int, to: Int) -> List<Change> {
  shared_state.read(Shared, state => state.board.history.between(from, to))
}

// Each request begins with this. It finishes any purge first, so that no expiry interrupts one.
pub fn expire_overdue_facts() {
  // **Overdue.** However many facts are due, it only returns once it has seen that none is left.
  claim any Clock.monotonic() returned now {
    (any Board.next_timer(state) returned _ { state.has_none_overdue(now) })
      or (any Board.expire(state, _) returned _ { state.has_none_overdue(now) })
  }

  claim finish_purge returned _

  finish_purge()
  now = Clock.monotonic()
  if next_timer() > now { return }
  while not change(state => state.expire(now)) {}
}

// Expires each fact when its time is up, until this task is canceled.
pub fn keep_expiring_facts() {
  while not tasks.is_canceled() {
    // A failed attempt, as when memory is short, mustn't end the process and lose every fact.
    in_own_task(expire_overdue_facts) catch why {
      Log.line("couldn't expire facts: {why}")

      // Each dispatcher's connection now tries. It ends if it fails, which also frees its memory.
      news_arrived.wake_all()
      _ = tasks.sleep(1s)
    }

    timer = next_timer()
    wait = if timer == board.no_deadline { forever } else { timer - Clock.monotonic() }
    _ = timer_moved_up.wait_until(wait, () => next_timer() < timer)
  }
}

fn deadline_after(lifetime: Duration?) -> MonotonicTime {
  if lifetime is some(time) { Clock.monotonic() + time } else { board.no_deadline }
}

fn is_new(fact: Fact) -> Bool {
  shared_state.read(Shared, state => state.board.deadline(fact) is none)
}

fn is_purging() -> Bool { shared_state.read(Shared, state => state.is_purging()) }

fn next_timer() -> MonotonicTime { shared_state.read(Shared, state => state.board.next_timer()) }

fn change<R: Owned, E>(apply: pure fn(edit JobBoard) -> R fails E uses nothing) -> R fails E {
  shared_state.change(Shared, (state, tx) => {
    (end, timer) = (state.board.history.end, state.board.next_timer())
    outcome = apply(edit state)
    if state.board.history.end > end { tx.wake_all(news_arrived) }
    if state.board.next_timer() < timer { tx.wake_all(timer_moved_up) }
    outcome
  })
}

// ## Memory
// The runtime counts a page as used while anything is left on it, so room that's freed here and
// there doesn't show, though any fact can use it. It counts part of each connection too. So the
// broker goes by what its facts and history need, until the process is about to run out.

// The facts leave this much for the rest: the connections, the last changes, and the tables, which
// stay as large as they've ever been.
const reserve = 10 << 20

// Returns false if there's none to be had. The margins leave enough for all the facts of a job.
fn make_room_for_a_fact() -> Bool {
  trim_history()
  needed = shared_state.read(Shared, state => state.board.bytes_needed)

  // At 75% by the runtime's count, a change that adds a row panics.
  needed_percent(needed) < 70 and memory_percent(0) < 74
}

// However full the process is, a connection may use about a seventieth of its limit. It takes up to
// 100 bytes to hold on to a fact, and larger batches need fewer searches.
fn purge_batch_size() -> Size {
  limit = runtime.read(:memory_limit) else return board.max_facts
  limit / 10_000
}

// Each request begins with this too, so the history is only long while a dispatcher is behind.
pub fn forget_heard_changes() {
  claim before Board.forget_old_changes(_, position) {
    last bookmarks.earliest() returned heard and position == heard
  }

  if not has_changes_to_spare(Int.max_value()) { return }
  heard = bookmarks.earliest()
  while has_changes_to_spare(heard) { _ = change(state => state.forget_old_changes(heard)) }
}

fn has_changes_to_spare(before: Int) -> Bool {
  shared_state.read(Shared, state => state.board.has_changes_to_spare(before))
}

// This starts early, so that the history never takes the room that facts or connections will need.
fn trim_history() {
  // **Behind.** Unless memory is short, a dispatcher may fall the whole 200,000 changes behind.
  // Connections don't make it short, unless the process is about to run out.
  claim before History.forget_oldest(_) {
    (last needed_percent(bytes) returned needed
        and needed >= 60
        and last bytes_with_history() returned counted
        and counted == bytes)
      or (last memory_percent(0) returned used and used >= 70)
  }

  while (needed_percent(bytes_with_history()) >= 60 or memory_percent(0) >= 70)
      and change(state => state.forget_old_changes(state.board.history.end)) {
    history_trimmed.wake_all()
  }
}

fn bytes_with_history() -> Int {
  shared_state.read(Shared, state => state.board.bytes_needed + state.board.history.bytes_needed)
}

// Waits until the facts as they were at this position can no longer be kept in memory: the changes
// that follow have been forgotten, and only the reserve is left.
pub fn wait_until_room_is_needed(position: Int) {
  _ = history_trimmed.wait_until(forever, () => {
    position < shared_state.read(Shared, state => state.board.history.earliest)
      and memory_percent(reserve) >= 73
  })
}

// How much of the process's limit these bytes and the reserve come to.
fn needed_percent(bytes: Int) -> Int {
  claim result == 0 or any runtime.read(what) returned some(limit) {
    what == :memory_limit and result == 100 * (bytes + min(10 << 20, limit / 3)) / limit
  }

  limit = runtime.read(:memory_limit) else return 0
  100 * (bytes + min(reserve, limit / 3)) / limit
}

// How much of the process's limit is in use, apart from what belongs to connections. `set_aside`
// counts as in use too, up to a third of the limit.
fn memory_percent(set_aside: Size) -> Int {
  claim result == 0 or any runtime.read(what) returned some(limit) {
    what == :memory_limit and any runtime.read(other) returned some(used) {
      other == :memory_long_lived and result == 100 * (used + min(set_aside, limit / 3)) / limit
    }
  }

  limit = runtime.read(:memory_limit) else return 0
  used = runtime.read(:memory_long_lived) else return 0
  100 * (used + min(set_aside, limit / 3)) / limit
}
