// Shares the board among the connections, and keeps it in step with the clock.
part forgetting

import shared_state { SharedState }
import tasks
import ./board { Board, Snapshot }
import ./bookmarks
import ./facts { Fact }
import ./history { Change, History }
import ./jobs { JobBoard, Words }
import ./memory
import ./patterns { Choice }
import ./queries { Query }
import ./rejection { Rejection }
import ./taken

pub shared port Shared = SharedState<JobBoard>

// This is woken whenever the history grows, and when the timer fails to expire a fact.
pub const news_arrived = tasks.Notify.new()
const timer_moved_up = tasks.Notify.new()

pub fn new() -> SharedState<JobBoard> { shared_state.new(JobBoard(), JobBoard.visit_tables) }

// Runs `work` in a task that holds nothing else, and fails with a StopReport if that's stopped.
// Other tasks get a turn before this returns, so what has to happen together goes in one call.
pub fn in_own_task<R: Copy + Owned, E: Copy>(work: concurrent fn() -> R fails E) -> R
    fails E | tasks.StopReport {
  tasks.isolated(work)
}

// A fact with no lifetime stays until it's withdrawn.
pub fn publish(fact: Fact, lifetime: Duration?) {
  // A renewal is never refused, or a hold could run out for want of room.
  needs_room = is_new(fact) and not taken.is_reserved(fact)
  if needs_room and not make_room_for_a_fact() { fail Rejection.too_many_facts }
  deadline = deadline_after(lifetime)
  change(state => state.publish(fact, deadline))
}

pub fn withdraw(fact: Fact) {
  relieve_shortage()  // A withdrawal adds to the history too, but it's never refused.
  change(state => state.withdraw(fact))
}

pub fn purge(word: Text) {
  claim before JobBoard.start_purge(_, started, _) { started == word }
  claim if succeeds { JobBoard.start_purge returned _ and finish_purge returned _ }

  relieve_shortage()
  batch_size = memory.purge_batch_size()
  change(state => state.start_purge(word, batch_size))
  finish_purge()
}

// This never waits, so others only find a purge to finish if its own connection was stopped.
fn finish_purge() {
  claim last JobBoard.is_purging(_) returned false

  while is_purging() {
    batch_size = memory.purge_batch_size()
    change(state => state.continue_purge(batch_size))
  }
}

pub fn check_free(job: Text, words: Words) {
  shared_state.read(Shared, state => state.check_free(job, words))
}

// `position` is where in the history the load was found to fit, which has to be its end.
pub fn start_job(job: Text, words: Words, lifetime: Duration?, position: Int) {
  if not make_room_for_a_fact() { fail Rejection.too_many_facts }
  deadline = deadline_after(lifetime)
  change(state => {
    if state.board.history.end != position { panic("the load may no longer fit") }
    state.start(job, words, deadline)
  })
}

pub fn renew(job: Text, lifetime: Duration) {
  deadline = deadline_after(lifetime)
  change(state => state.renew(job, deadline))
}

pub fn release(job: Text) {
  relieve_shortage()
  change(state => state.release(job))
}

pub fn snapshot(query: Query, choice: Choice) -> Snapshot {
  shared_state.read(Shared, state => state.board.snapshot(query, choice))
}

pub fn end_of_history() -> Int { shared_state.read(Shared, state => state.board.history.end) }

// Whether an expiry or a purge is due to make a change.
pub fn is_change_due() -> Bool { next_timer() <= Clock.monotonic() or is_purging() }

// A dispatcher that's woken calls this, since the timer may have failed or a purge been stopped.
pub fn make_late_changes() {
  if is_change_due() { in_own_task(expire_overdue_facts) }
}

// Like `end_of_history`, but never partway through a purge.
pub fn end_after_any_purge() -> Int {
  in_own_task(() => {
    finish_purge()
    end_of_history()
  })
}

pub fn changes_between(from: Int, to: Int) -> List<Change> {
  shared_state.read(Shared, state => state.board.history.between(from, to))
}

// Whether each snapshot and each run of changes that it has given is from this one history.
pub spec fn tells(changes: [Change]) -> Bool {
  (every changes_between(from, to) returned given {
    0 <= from <= to <= changes.size and given == changes[from..to]
  }) and (every snapshot(query, choice) returned given { given.is_from(changes, query, choice) })
}

// Each request begins with this. It finishes any purge first, so that no expiry interrupts one.
pub fn expire_overdue_facts() {
  // **Overdue.** However many facts are due, it only returns once it has seen that none is left.
  claim any Clock.monotonic() returned now {
    (any Board.next_timer(state) returned _ { state.has_none_overdue(now) })
      or (any Board.expire(state, _) returned _ { state.has_none_overdue(now) })
  }

  claim finish_purge returned _

  finish_purge()
  now = Clock.monotonic()
  if next_timer() > now { return }
  while not change(state => state.expire(now)) {}
}

// Expires each fact when its time is up, until this task is canceled.
pub fn keep_expiring_facts() {
  while not tasks.is_canceled() {
    // A failed attempt, as when memory is short, mustn't end the process and lose every fact.
    in_own_task(expire_overdue_facts) catch why {
      Log.line("couldn't expire facts: {why}")

      // Each dispatcher's connection now tries. It ends if it fails, which also frees its memory.
      news_arrived.wake_all()
      _ = tasks.sleep(1s)
    }

    timer = next_timer()
    wait = if timer == board.no_deadline { forever } else { timer - Clock.monotonic() }
    _ = timer_moved_up.wait_until(wait, () => next_timer() < timer)
  }
}

// Returns false if there's none to be had.
fn make_room_for_a_fact() -> Bool {
  relieve_shortage()
  memory.has_room_for_a_fact(shared_state.read(Shared, state => state.board.bytes_needed))
}

fn deadline_after(lifetime: Duration?) -> MonotonicTime {
  if lifetime is some(time) { Clock.monotonic() + time } else { board.no_deadline }
}

fn is_new(fact: Fact) -> Bool {
  shared_state.read(Shared, state => state.board.deadline(fact) is none)
}

fn is_purging() -> Bool { shared_state.read(Shared, state => state.is_purging()) }

fn next_timer() -> MonotonicTime { shared_state.read(Shared, state => state.board.next_timer()) }

fn change<R: Owned, E>(apply: pure fn(edit JobBoard) -> R fails E uses nothing) -> R fails E {
  shared_state.change(Shared, (state, tx) => {
    (end, timer) = (state.board.history.end, state.board.next_timer())
    outcome = apply(edit state)
    if state.board.history.end > end { tx.wake_all(news_arrived) }
    if state.board.next_timer() < timer { tx.wake_all(timer_moved_up) }
    outcome
  })
}
