// The board, and the jobs that own some of its facts. This is all that connections share. A job is
// its facts, which are `taken word job` for each of its words, and the tables here only index them.
import shared_state { Table, Visitor }
import ./board { Board }
import ./facts { Fact }
import ./rejection { Rejection }

// A job's words are sorted, and all different.
pub type Words = List<Text> where it.size > 0 and every a in 0..it.size, b in 0..a { it[b] < it[a] }

pub type JobBoard {
  pub readonly board: Board = Board(),
  holders: Table<Text, Text> = Table(),  // The job that has each word.
  jobs: Table<Text, Words> = Table(),
}

pub fn taken(word: Text, job: Text) -> Fact { Frozen.of(["taken", word, job]) }

// Whether only a job may have this fact.
pub fn is_reserved(fact: Fact) -> Bool { fact.size > 0 and fact[0] == "taken" }

pub fn JobBoard.new() -> JobBoard { JobBoard {} }

pub fn JobBoard.visit_tables(edit self, edit visitor: Visitor) {
  @board.visit_tables(edit visitor)
  @holders.visit(edit visitor)
  @jobs.visit(edit visitor)
}

pub fn JobBoard.publish(edit self, fact: Fact, deadline: MonotonicTime) {
  if is_reserved(fact) { fail Rejection.reserved_fact }
  @board.publish(fact, deadline)
}

pub fn JobBoard.withdraw(edit self, fact: Fact) {
  if is_reserved(fact) { fail Rejection.reserved_fact }
  @board.withdraw(fact)
}

pub fn JobBoard.forget_old_changes(edit self) -> Bool { @board.forget_old_changes() }

// Fails if the job exists, or if another has one of these words.
pub fn JobBoard.check_free(self, job: Text, words: Words) {
  if @jobs.has(job) { fail Rejection.job_in_use }
  for word in words {
    if @holders.get(word) is some(holder) { fail Rejection.already_taken(word, holder) }
  }
}

pub fn JobBoard.start(edit self, job: Text, words: Words, deadline: MonotonicTime) {
  @check_free(job, words)
  if @board.fact_count() + words.size > board.max_facts { fail Rejection.too_many_facts }
  for word in words {
    @board.publish(taken(word, job), deadline)
    @holders.put(word, job)
  }

  @jobs.put(job, words)
}

pub fn JobBoard.renew(edit self, job: Text, deadline: MonotonicTime) {
  words = @jobs.get(job) else fail Rejection.no_such_job
  for word in words { @board.publish(taken(word, job), deadline) }
}

pub fn JobBoard.release(edit self, job: Text) {
  words = @jobs.get(job) else fail Rejection.no_such_job
  for word in words {
    @board.withdraw(taken(word, job))
    @holders.remove(word)
  }

  @jobs.remove(job)
}

// Removes facts whose time is up, earliest first. Returns false if there may be more, and until
// they've gone a job may be left with only some of its words.
pub fn JobBoard.expire(edit self, now: MonotonicTime) -> Bool {
  start = @board.history.end
  is_done = @board.expire(now)
  expiries = @board.history.between(start, @board.history.end) catch _ { panic("they're recent") }
  for expiry in expiries {
    if expiry.fact[..] is ["taken", word, job] {
      @holders.remove(word)
      left = @jobs.at(job).filter(other => other != word)
      if left.is_empty() { @jobs.remove(job) } else { @jobs.put(job, left) }
    }
  }

  is_done
}
