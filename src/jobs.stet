// The board, and the jobs that own some of its facts. This is all that connections share. A job is
// nothing but its facts, so it exists for as long as they do.
import shared_state { Visitor }
import ./board { Board }
import ./facts { Fact }
import ./history { Change }
import ./purges { Batch }
import ./rejection { Rejection }
import ./taken { Taken, begins_with_taken, is_of, is_reserved, job_of, word_of }

// A job's words are sorted, and all different.
pub type Words = List<Text> where it.size > 0 and every a in 0..it.size, b in 0..a { it[b] < it[a] }

pub type JobBoard {
  pub readonly board: Board = Board(),
  index: Taken = Taken(),
  purge: Batch? = none,  // Where an unfinished purge has got to.
  // The board as the latest purge found it, and the facts that it has withdrawn since.
  before_purge: ProofOnly<Board?> = proof_only(none),
  purged: ProofOnly<List<Fact>> = proof_only([]),
}
  claim lists_all(@index, @board)
  // **One job.** No word is ever in two jobs at once.
  claim every a: Fact, b: Fact {
    if @index.has(a) and @index.has(b) and word_of(a) == word_of(b) { job_of(a) == job_of(b) }
  }
  // A job's facts all have the same deadline.
  claim every a: Fact, b: Fact {
    if @index.has(a) and @index.has(b) and job_of(a) == job_of(b) {
      @board.deadline(a) == @board.deadline(b)
    }
  }
  // **No change between.** Since an unfinished purge began, there have only been its withdrawals.
  claim if @purge is some(batch) {
    batch.is_next(@board)
      and @before_purge is some(before)
      and has_begun_purge(@board, before, batch.word, @purged)
  }

// The index has each current fact that begins with `taken`, and no other.
spec fn lists_all(index: Taken, current: Board) -> Bool {
  every fact: Fact {
    index.has(fact) == (begins_with_taken(fact) and current.deadline(fact) is not none)
  }
}

spec fn JobBoard.has_job(self, job: Text) -> Bool {
  any fact: Fact { @index.has(fact) and job_of(fact) == job }
}

spec fn JobBoard.is_taken(self, word: Text) -> Bool {
  any fact: Fact { @index.has(fact) and word_of(fact) == word }
}

pub fn JobBoard.new() -> JobBoard { JobBoard {} }

pub fn JobBoard.visit_tables(edit self, edit visitor: Visitor) { @board.visit_tables(edit visitor) }

pub fn JobBoard.publish(edit self, fact: Fact, deadline: MonotonicTime) {
  require not @is_purging()

  claim (fails Rejection.reserved_fact) == begins_with_taken(fact)
  claim identical(@index, old @index)

  if is_reserved(fact) { fail Rejection.reserved_fact }
  @board.publish(fact, deadline)
}

pub fn JobBoard.withdraw(edit self, fact: Fact) {
  require not @is_purging()

  claim (fails Rejection.reserved_fact) == begins_with_taken(fact)
  claim identical(@index, old @index)

  if is_reserved(fact) { fail Rejection.reserved_fact }
  @board.withdraw(fact)
}

pub fn JobBoard.shorten_history(edit self, before: Int) -> Bool { @board.shorten_history(before) }

// Fails if the job exists, or if another has one of these words.
pub fn JobBoard.check_free(self, job: Text, words: Words) {
  claim fails == (@has_job(job) or any word in words { @is_taken(word) })
  claim (fails Rejection.job_in_use) == @has_job(job)
  claim if fails Rejection.already_taken(word, holder) {
    words.has(word)
      and (any fact: Fact {
        @index.has(fact) and word_of(fact) == word and job_of(fact) == holder
      })
      and every other in words { word <= other or not @is_taken(other) }
  }

  if @index.has_job(job) { fail Rejection.job_in_use }
  for word in words {
    if @index.holder(word) is some(holder) { fail Rejection.already_taken(word, holder) }
  }
}

pub fn JobBoard.start(edit self, job: Text, words: Words, deadline: MonotonicTime) {
  require not @is_purging()

  claim fails
    == ((old self).has_job(job)
      or (any word in words { (old self).is_taken(word) })
      or (old @board).fact_count() + words.size > 100_000)

  // **All or none.** The job gets a fact for each word, in order, and nothing else changes.
  claim if fails { identical(self, old self) }
  claim if succeeds { has_gained(@board, old @board, job, words, deadline) }

  @check_free(job, words)
  if @board.fact_count() + words.size > board.max_facts { fail Rejection.too_many_facts }
  for at, word in words {
    invariant lists_all(@index, @board)
    invariant has_gained(@board, old @board, job, words[..at], deadline)
    invariant @board.fact_count() == (old @board).fact_count() + at

    fact = taken.fact(word, job)
    prove every other: Fact {
      (other == fact) == (is_of(other, job) and word_of(other) == word)
    } by {
      facts.words_decide(other, fact)
    }

    prove @board.deadline(fact) is none
    @board.publish(fact, deadline)
    @index.add(fact)
  }
}

// Whether the only changes are that the job's facts for these words were published, in this order.
spec fn has_gained(
  after: Board,
  before: Board,
  job: Text,
  words: [Text],
  deadline: MonotonicTime,
) -> Bool {
  before.history.changes.is_prefix_of(after.history.changes)
    and after.history.changes.size == before.history.changes.size + words.size
    and (every at, change in after.history.changes[before.history.changes.size..] {
      change.event == :published and is_of(change.fact, job) and word_of(change.fact) == words[at]
    })
    and every fact: Fact {
      after.deadline(fact)
        == if is_of(fact, job) and words.has(word_of(fact)) {
          some(deadline)
        } else {
          before.deadline(fact)
        }
    }
}

pub fn JobBoard.renew(edit self, job: Text, deadline: MonotonicTime) {
  require not @is_purging()

  claim succeeds == (old self).has_job(job)
  claim @board.history.changes == old @board.history.changes
  claim every fact: Fact {
    @board.deadline(fact)
      == if is_of(fact, job) and (old @board).deadline(fact) is some(earlier) {
        some(max(earlier, deadline))
      } else {
        (old @board).deadline(fact)
      }
  }

  if not @index.has_job(job) { fail Rejection.no_such_job }
  owned = @index.facts_of(job)
  for at, fact in owned {
    invariant @board.history.changes == old @board.history.changes
    invariant every other: Fact {
      @board.deadline(other)
        == if owned[..at].has(other) and (old @board).deadline(other) is some(earlier) {
          some(max(earlier, deadline))
        } else {
          (old @board).deadline(other)
        }
    }

    @board.publish(fact, deadline)
  }
}

pub fn JobBoard.release(edit self, job: Text) {
  require not @is_purging()

  claim succeeds == (old self).has_job(job)

  // All of its facts are withdrawn, in order, and nothing else changes.
  claim has_lost(@board, old @board, (old @index).facts_of(job))

  if not @index.has_job(job) { fail Rejection.no_such_job }
  owned = @index.facts_of(job)
  for at, fact in owned {
    invariant has_lost(@board, old @board, owned[..at])

    @board.withdraw(fact)
    @index.remove(fact)
  }
}

// Whether the only changes are that these facts were withdrawn, in this order.
spec fn has_lost(after: Board, before: Board, lost: [Fact]) -> Bool {
  after.history.changes
      == before.history.changes + lost.map(fact => Change { event: :withdrawn, fact })
    and every fact: Fact {
      after.deadline(fact) == if lost.has(fact) { none } else { before.deadline(fact) }
    }
}

// Removes facts whose time is up, earliest first. Returns false if there may be more, and until
// they've gone a job may be left with only some of its words.
pub fn JobBoard.expire(edit self, now: MonotonicTime) -> Bool {
  require not @is_purging()

  claim has_only_expired(@board, old @board, now)
  claim if result { @board.has_none_overdue(now) }

  start = @board.history.end
  is_done = @board.expire(now)
  expiries = @board.history.between(start, @board.history.end) catch _ { panic("they're recent") }
  for at, expiry in expiries {
    invariant every fact: Fact {
      @index.has(fact)
        == ((old @index).has(fact) and not expiries[..at].has(Change { event: :expired, fact }))
    }

    if is_reserved(expiry.fact) { @index.remove(expiry.fact) }
  }

  is_done
}

spec fn has_only_expired(after: Board, before: Board, now: MonotonicTime) -> Bool {
  every fact: Fact {
    after.deadline(fact) == before.deadline(fact)
      or (after.deadline(fact) is none
        and before.deadline(fact) is some(deadline)
        and deadline <= now)
  }
}

// **Whole.** Once an expiry is done, in however many rounds, a job has all of its facts or none.
pub proof fn no_job_is_left_in_part(
  before: JobBoard,
  after: Board,
  now: MonotonicTime,
  job: Text,
  a: Fact,
  b: Fact,
) {
  require has_only_expired(after, before.board, now) and after.has_none_overdue(now)
  require now < board.no_deadline
  require is_of(a, job) and before.board.deadline(a) is not none
  require is_of(b, job) and before.board.deadline(b) is not none

  claim after.deadline(a) == after.deadline(b)
}

// ## Purges
// One change can't hold a large purge, so it goes in rounds. What's left of it is kept here, where
// anyone can finish it if its connection is stopped, and nothing else may change until then.

// Whether the only changes are that the first of the word's facts were withdrawn, in order.
spec fn has_begun_purge(after: Board, before: Board, word: Text, lost: [Fact]) -> Bool {
  has_lost(after, before, lost)
    and facts.are_in_order(lost)
    and (every fact in lost { purges.is_left(before, word, fact) })
    and every fact in lost, other: Fact {
      if purges.is_left(after, word, other) { fact.words() < other.words() }
    }
}

// **Purged.** Whether the only changes are that just the word's facts were withdrawn, in order.
spec fn is_purged(after: Board, before: Board, word: Text, lost: [Fact]) -> Bool {
  has_lost(after, before, lost)
    and facts.are_in_order(lost)
    and every fact: Fact { lost.has(fact) == purges.is_left(before, word, fact) }
}

// **Spared.** A fact that lacks the word is untouched, and so is any job's.
spec fn spares_the_rest(after: Board, before: Board, word: Text) -> Bool {
  every fact: Fact {
    if not fact.words().has(word) or is_reserved(fact) {
      after.deadline(fact) == before.deadline(fact)
    }
  }
}

spec fn JobBoard.is_purging_or_purged(self, word: Text) -> Bool {
  if @purge is some(batch) {
    batch.word == word
  } else {
    @before_purge is some(before) and is_purged(@board, before, word, @purged)
  }
}

pub fn JobBoard.is_purging(self) -> Bool { @purge is not none }

// Begins to withdraw each fact that has this word after its first, in order.
pub fn JobBoard.start_purge(edit self, word: Text, batch_size: Size) {
  require not @is_purging()

  claim fails == every fact: Fact { not purges.is_left(old @board, word, fact) }
  claim if fails { identical(self, old self) }
  claim if succeeds {
    identical(@before_purge, some(old @board)) and @is_purging_or_purged(word)
  }

  claim spares_the_rest(@board, old @board, word)

  @purge = purges.next_batch(@board, word, batch_size) else fail Rejection.no_such_fact
  @before_purge = proof_only(some(@board))
  @purged = proof_only([])
  @continue_purge(batch_size)
}

pub fn JobBoard.continue_purge(edit self, batch_size: Size) {
  claim identical(@before_purge, old @before_purge)
  claim if old @purge is some(started) {
    @is_purging_or_purged(started.word) and spares_the_rest(@board, old @board, started.word)
  }

  // However many facts it covers, a change stays small enough to be made when memory is short.
  claim old @board.history.end < @board.history.end <= old @board.history.end + 250

  batch = @purge else panic("a purge has been started")
  end = min(batch.done + board.rows_per_change, batch.facts.size)
  for at in batch.done..end {
    invariant has_lost(@board, old @board, batch.facts[batch.done..at])

    @board.withdraw(batch.facts[at]) catch _ { panic("nothing else has changed") }
  }

  spec lost = batch.facts[batch.done..end]
  prove every fact: Fact {
    lost.has(fact)
      == (purges.is_left(old @board, batch.word, fact)
        and fact.words() <= batch.facts[end - 1].words())
  }

  prove has_begun_purge(@board, old @board, batch.word, lost)
  prove if @before_purge is some(before) {
    has_begun_purge(@board, before, batch.word, @purged + lost)
  } by {
    if @before_purge is some(before) {
      rounds_add_up(before, old @board, @board, batch.word, @purged, lost)
    }
  }

  @purged = proof_only(@purged + lost)
  @purge = if end < batch.facts.size {
    Batch { ..batch, done: end }
  } else {
    purges.next_batch(@board, batch.word, batch_size)
  }
}

proof fn rounds_add_up(
  start: Board,
  middle: Board,
  end: Board,
  word: Text,
  earlier: [Fact],
  later: [Fact],
) {
  require has_begun_purge(middle, start, word, earlier)
    and has_begun_purge(end, middle, word, later)

  claim has_begun_purge(end, start, word, earlier + later)

  prove has_lost(end, start, earlier + later)
}
