// The board, and the jobs that own some of its facts. This is all that connections share. A job is
// nothing but its facts, so it exists for as long as they do.
import shared_state { Visitor }
import ./board { Board }
import ./facts { Fact }
import ./rejection { Rejection }
import ./taken { Taken, is_reserved }

// A job's words are sorted, and all different.
pub type Words = List<Text> where it.size > 0 and every a in 0..it.size, b in 0..a { it[b] < it[a] }

pub type JobBoard { pub readonly board: Board = Board(), index: Taken = Taken() }

pub fn JobBoard.new() -> JobBoard { JobBoard {} }

pub fn JobBoard.visit_tables(edit self, edit visitor: Visitor) { @board.visit_tables(edit visitor) }

pub fn JobBoard.publish(edit self, fact: Fact, deadline: MonotonicTime) {
  if is_reserved(fact) { fail Rejection.reserved_fact }
  @board.publish(fact, deadline)
}

pub fn JobBoard.withdraw(edit self, fact: Fact) {
  if is_reserved(fact) { fail Rejection.reserved_fact }
  @board.withdraw(fact)
}

pub fn JobBoard.forget_old_changes(edit self) -> Bool { @board.forget_old_changes() }

// Fails if the job exists, or if another has one of these words.
pub fn JobBoard.check_free(self, job: Text, words: Words) {
  if not @index.facts_of(job).is_empty() { fail Rejection.job_in_use }
  for word in words {
    if @index.holder(word) is some(holder) { fail Rejection.already_taken(word, holder) }
  }
}

pub fn JobBoard.start(edit self, job: Text, words: Words, deadline: MonotonicTime) {
  @check_free(job, words)
  if @board.fact_count() + words.size > board.max_facts { fail Rejection.too_many_facts }
  for word in words {
    fact = taken.fact(word, job)
    @board.publish(fact, deadline)
    @index.add(fact)
  }
}

pub fn JobBoard.renew(edit self, job: Text, deadline: MonotonicTime) {
  for fact in @facts_of(job) { @board.publish(fact, deadline) }
}

pub fn JobBoard.release(edit self, job: Text) {
  for fact in @facts_of(job) {
    @board.withdraw(fact)
    @index.remove(fact)
  }
}

// Removes facts whose time is up, earliest first. Returns false if there may be more, and until
// they've gone a job may be left with only some of its words.
pub fn JobBoard.expire(edit self, now: MonotonicTime) -> Bool {
  start = @board.history.end
  is_done = @board.expire(now)
  expiries = @board.history.between(start, @board.history.end) catch _ { panic("they're recent") }
  for expiry in expiries {
    if is_reserved(expiry.fact) { @index.remove(expiry.fact) }
  }

  is_done
}

fn JobBoard.facts_of(self, job: Text) -> List<Fact> {
  owned = @index.facts_of(job)
  if owned.is_empty() { fail Rejection.no_such_job }
  owned
}
