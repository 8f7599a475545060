// The board, and the jobs that own some of its facts. This is all that connections share. A job is
// nothing but its facts, so it exists for as long as they do.
//
// Every change comes through here, so this is also where the others are held back until a purge is
// finished. purges.stet has the purge itself.
import shared_state { Visitor }
import ./board { Board }
import ./facts { Fact }
import ./history { Change }
import ./purges { Purge }
import ./rejection { Rejection }
import ./taken { Taken, begins_with_taken, is_of, is_reserved, job_of, word_of }

// A job's words are sorted, and all different.
pub type Words = List<Text> where it.size > 0 and every a in 0..it.size, b in 0..a { it[b] < it[a] }

pub type JobBoard {
  pub readonly board: Board = Board(),
  index: Taken = Taken(),
  purge: Purge = Purge(),
}
  claim lists_all(@index, @board)
  // **One job.** No word is ever in two jobs at once.
  claim every a: Fact, b: Fact {
    if @index.has(a) and @index.has(b) and word_of(a) == word_of(b) { job_of(a) == job_of(b) }
  }
  // A job's facts all have the same deadline.
  claim every a: Fact, b: Fact {
    if @index.has(a) and @index.has(b) and job_of(a) == job_of(b) {
      @board.deadline(a) == @board.deadline(b)
    }
  }
  // **No change between.** Since an unfinished purge began, there have only been its withdrawals.
  claim @purge.is_undisturbed(@board)

// The index has each current fact that begins with `taken`, and no other.
spec fn lists_all(index: Taken, current: Board) -> Bool {
  every fact: Fact {
    index.has(fact) == (begins_with_taken(fact) and current.deadline(fact) is not none)
  }
}

spec fn JobBoard.has_job(self, job: Text) -> Bool {
  any fact: Fact { @index.has(fact) and job_of(fact) == job }
}

spec fn JobBoard.is_taken(self, word: Text) -> Bool {
  any fact: Fact { @index.has(fact) and word_of(fact) == word }
}

pub fn JobBoard.new() -> JobBoard { JobBoard {} }

pub fn JobBoard.visit_tables(edit self, edit visitor: Visitor) { @board.visit_tables(edit visitor) }

pub fn JobBoard.publish(edit self, fact: Fact, deadline: MonotonicTime) {
  require not @is_purging()

  claim (fails Rejection.reserved_fact) == begins_with_taken(fact)
  claim identical(@index, old @index)

  if is_reserved(fact) { fail Rejection.reserved_fact }
  @board.publish(fact, deadline)
}

pub fn JobBoard.withdraw(edit self, fact: Fact) {
  require not @is_purging()

  claim (fails Rejection.reserved_fact) == begins_with_taken(fact)
  claim identical(@index, old @index)

  if is_reserved(fact) { fail Rejection.reserved_fact }
  @board.withdraw(fact)
}

pub fn JobBoard.shorten_history(edit self, before: Int) -> Bool { @board.shorten_history(before) }

pub fn JobBoard.is_purging(self) -> Bool { @purge.is_unfinished() }

pub fn JobBoard.start_purge(edit self, word: Text, batch_size: Size) {
  require not @is_purging()

  claim fails == every fact: Fact { not purges.is_left(old @board, word, fact) }
  claim if fails { identical(self, old self) }
  claim if succeeds { @purge.has_begun(@board, old @board, word) }
  claim purges.spares_the_rest(@board, old @board, word)

  @purge.start(edit @board, word, batch_size)
}

pub fn JobBoard.continue_purge(edit self, batch_size: Size) {
  claim @purge.has_carried_on(old @purge, @board, old @board)
  claim old @board.history.end < @board.history.end <= old @board.history.end + 250

  @purge.run_round(edit @board, batch_size)
}

// Fails if the job exists, or if another has one of these words.
pub fn JobBoard.check_free(self, job: Text, words: Words) {
  claim fails == (@has_job(job) or any word in words { @is_taken(word) })
  claim (fails Rejection.job_in_use) == @has_job(job)
  claim if fails Rejection.already_taken(word, holder) {
    words.has(word)
      and (any fact: Fact {
        @index.has(fact) and word_of(fact) == word and job_of(fact) == holder
      })
      and every other in words { word <= other or not @is_taken(other) }
  }

  if @index.has_job(job) { fail Rejection.job_in_use }
  for word in words {
    if @index.holder(word) is some(holder) { fail Rejection.already_taken(word, holder) }
  }
}

pub fn JobBoard.start(edit self, job: Text, words: Words, deadline: MonotonicTime) {
  require not @is_purging()

  claim fails
    == ((old self).has_job(job)
      or (any word in words { (old self).is_taken(word) })
      or (old @board).fact_count() + words.size > 100_000)

  // **All or none.** The job gets a fact for each word, in order, and nothing else changes.
  claim if fails { identical(self, old self) }
  claim if succeeds { has_gained(@board, old @board, job, words, deadline) }

  @check_free(job, words)
  if @board.fact_count() + words.size > board.max_facts { fail Rejection.too_many_facts }
  for at, word in words {
    invariant lists_all(@index, @board)
    invariant has_gained(@board, old @board, job, words[..at], deadline)
    invariant @board.fact_count() == (old @board).fact_count() + at

    fact = taken.fact(word, job)
    prove every other: Fact {
      (other == fact) == (is_of(other, job) and word_of(other) == word)
    } by {
      facts.words_decide(other, fact)
    }

    prove @board.deadline(fact) is none
    @board.publish(fact, deadline)
    @index.add(fact)
  }
}

// Whether the only changes are that the job's facts for these words were published, in this order.
spec fn has_gained(
  after: Board,
  before: Board,
  job: Text,
  words: [Text],
  deadline: MonotonicTime,
) -> Bool {
  before.history.changes.is_prefix_of(after.history.changes)
    and after.history.changes.size == before.history.changes.size + words.size
    and (every at, change in after.history.changes[before.history.changes.size..] {
      change.event == :published and is_of(change.fact, job) and word_of(change.fact) == words[at]
    })
    and every fact: Fact {
      after.deadline(fact)
        == if is_of(fact, job) and words.has(word_of(fact)) {
          some(deadline)
        } else {
          before.deadline(fact)
        }
    }
}

pub fn JobBoard.renew(edit self, job: Text, deadline: MonotonicTime) {
  require not @is_purging()

  claim succeeds == (old self).has_job(job)
  claim @board.history.changes == old @board.history.changes
  claim every fact: Fact {
    @board.deadline(fact)
      == if is_of(fact, job) and (old @board).deadline(fact) is some(earlier) {
        some(max(earlier, deadline))
      } else {
        (old @board).deadline(fact)
      }
  }

  if not @index.has_job(job) { fail Rejection.no_such_job }
  owned = @index.facts_of(job)
  for at, fact in owned {
    invariant @board.history.changes == old @board.history.changes
    invariant every other: Fact {
      @board.deadline(other)
        == if owned[..at].has(other) and (old @board).deadline(other) is some(earlier) {
          some(max(earlier, deadline))
        } else {
          (old @board).deadline(other)
        }
    }

    @board.publish(fact, deadline)
  }
}

pub fn JobBoard.release(edit self, job: Text) {
  require not @is_purging()

  claim succeeds == (old self).has_job(job)

  // All of its facts are withdrawn, in order, and nothing else changes.
  claim @board.has_lost(old @board, (old @index).facts_of(job))

  if not @index.has_job(job) { fail Rejection.no_such_job }
  owned = @index.facts_of(job)
  for at, fact in owned {
    invariant @board.has_lost(old @board, owned[..at])

    @board.withdraw(fact)
    @index.remove(fact)
  }
}

// Removes facts whose time is up, earliest first. Returns false if there may be more, and until
// they've gone a job may be left with only some of its words.
pub fn JobBoard.expire(edit self, now: MonotonicTime) -> Bool {
  require not @is_purging()

  claim has_only_expired(@board, old @board, now)
  claim if result { @board.has_none_overdue(now) }

  start = @board.history.end
  is_done = @board.expire(now)
  expiries = @board.history.between(start, @board.history.end) catch _ { panic("they're recent") }
  for at, expiry in expiries {
    invariant every fact: Fact {
      @index.has(fact)
        == ((old @index).has(fact) and not expiries[..at].has(Change { event: :expired, fact }))
    }

    if is_reserved(expiry.fact) { @index.remove(expiry.fact) }
  }

  is_done
}

spec fn has_only_expired(after: Board, before: Board, now: MonotonicTime) -> Bool {
  every fact: Fact {
    after.deadline(fact) == before.deadline(fact)
      or (after.deadline(fact) is none
        and before.deadline(fact) is some(deadline)
        and deadline <= now)
  }
}

// **Whole.** Once an expiry is done, in however many rounds, a job has all of its facts or none.
pub proof fn no_job_is_left_in_part(
  before: JobBoard,
  after: Board,
  now: MonotonicTime,
  job: Text,
  a: Fact,
  b: Fact,
) {
  require has_only_expired(after, before.board, now) and after.has_none_overdue(now)
  require now < board.no_deadline
  require is_of(a, job) and before.board.deadline(a) is not none
  require is_of(b, job) and before.board.deadline(b) is not none

  claim after.deadline(a) == after.deadline(b)
}
