// A purge withdraws each fact that has a word after its first, in order, apart from a job's.
//
// One change can't hold a large purge, so it goes in rounds. What's left of it is kept in a Purge,
// where anyone can finish it if its connection is stopped, and nothing else may change until then.
part proofs/purges

import ./board { Board }
import ./facts { Fact }
import ./rejection { Rejection }
import ./taken

// ## What a purge means

spec fn is_covered(word: Text, fact: Fact) -> Bool {
  (any at in 1..fact.words().size { fact.words()[at] == word }) and fact.words()[0] != "taken"
}

// Whether a purge of this word has yet to withdraw this fact.
pub spec fn is_left(current: Board, word: Text, fact: Fact) -> Bool {
  is_covered(word, fact) and current.deadline(fact) is not none
}

// Whether the only changes are that the first of the word's facts were withdrawn, in order.
spec fn is_partly_purged(after: Board, before: Board, word: Text, lost: [Fact]) -> Bool {
  after.has_lost(before, lost)
    and facts.are_in_order(lost)
    and (every fact in lost { is_left(before, word, fact) })
    and every fact in lost, other: Fact {
      if is_left(after, word, other) { fact.words() < other.words() }
    }
}

// **Purged.** Whether the only changes are that just the word's facts were withdrawn, in order.
spec fn is_purged(after: Board, before: Board, word: Text, lost: [Fact]) -> Bool {
  after.has_lost(before, lost)
    and facts.are_in_order(lost)
    and every fact: Fact { lost.has(fact) == is_left(before, word, fact) }
}

// **Spared.** A fact that lacks the word is untouched, and so is any job's.
pub spec fn spares_the_rest(after: Board, before: Board, word: Text) -> Bool {
  every fact: Fact {
    if not fact.words().has(word) or taken.is_reserved(fact) {
      after.deadline(fact) == before.deadline(fact)
    }
  }
}

// ## Rounds

// The latest purge, if there has been one.
pub type Purge {
  batch: Batch? = none,  // Where it has got to, until it's finished.
  // The board as it found it, and the facts that it has withdrawn since.
  before: ProofOnly<Board?> = proof_only(none),
  lost: ProofOnly<List<Fact>> = proof_only([]),
}

// Whether the board has had no changes but this purge's own, if it's unfinished.
pub spec fn Purge.is_undisturbed(self, current: Board) -> Bool {
  if @batch is some(batch) {
    batch.is_next(current)
      and @before is some(before)
      and is_partly_purged(current, before, batch.word, @lost)
  }
}

spec fn Purge.is_purging_or_purged(self, current: Board, word: Text) -> Bool {
  if @batch is some(batch) {
    batch.word == word
  } else {
    @before is some(before) and is_purged(current, before, word, @lost)
  }
}

// Whether it began with this word, on the board as it was `before`.
pub spec fn Purge.has_begun(self, after: Board, before: Board, word: Text) -> Bool {
  identical(@before, some(before)) and @is_purging_or_purged(after, word)
}

// Whether it's the same purge as `earlier`, and the board has lost no more than that allows.
pub spec fn Purge.has_carried_on(self, earlier: Purge, after: Board, before: Board) -> Bool {
  identical(@before, earlier.before)
    and if earlier.batch is some(started) {
      @is_purging_or_purged(after, started.word) and spares_the_rest(after, before, started.word)
    }
}

pub fn Purge.new() -> Purge { Purge {} }

pub fn Purge.is_unfinished(self) -> Bool { @batch is not none }

// Begins a purge of this word, and runs its first round.
pub fn Purge.start(edit self, edit current: Board, word: Text, batch_size: Size) {
  proved require not @is_unfinished()

  @batch = next_batch(current, word, batch_size) else fail Rejection.no_such_fact
  @before = proof_only(some(current))
  @lost = proof_only([])
  @run_round(edit current, batch_size)
}

pub fn Purge.run_round(edit self, edit current: Board, batch_size: Size) {
  proved require @is_undisturbed(current)

  claim @is_undisturbed(current) and @has_carried_on(old self, current, old current)

  // However many facts it covers, a change stays small enough to be made when memory is short.
  claim old current.history.end < current.history.end <= old current.history.end + 250

  batch = @batch else panic("a purge has been started")
  end = min(batch.done + board.rows_per_change, batch.facts.size)
  withdraw_all(edit current, batch.facts[batch.done..end])
  proof round_carries_on(self, old current, current, batch, end)
  @lost = proof_only(@lost + batch.facts[batch.done..end])
  @batch = if end < batch.facts.size {
    Batch { ..batch, done: end }
  } else {
    next_batch(current, batch.word, batch_size)
  }
}

fn withdraw_all(edit current: Board, going: [Fact]) {
  claim current.has_lost(old current, going)

  for fact in going {
    current.withdraw(fact) catch _ { panic("nothing else has changed") }
  }
}

// ## Batches
// There may be no room for a list of all the facts that a purge covers, so they come in batches,
// and each batch searches the board again.

// The facts are frozen so that a change doesn't copy them. The first `done` have been withdrawn.
data Batch { word: Text, facts: Frozen<List<Fact>>, done: Size = 0 }

// Whether the rest of the batch has just the first of the facts that are left, in order.
spec fn Batch.is_next(self, current: Board) -> Bool {
  @done < @facts.size and facts.are_in_order(@facts) and every fact: Fact {
    @facts[@done..].has(fact)
      == (is_left(current, @word, fact) and fact.words() <= @facts[@facts.size - 1].words())
  }
}

// Returns the first of the facts that are left, in order, or none if there aren't any.
fn next_batch(current: Board, word: Text, max_size: Size) -> Batch? {
  claim (result is none) == every fact: Fact { not is_left(current, word, fact) }
  claim if result is some(batch) { batch.word == word and batch.is_next(current) }

  cutoff = cutoff_for(current, word, max_size)
  found = current.facts_where(
    fact => covers(word, fact) and not (cutoff is some(last) and is_later(fact, last))
  )
  prove every fact: Fact {
    found.has(fact)
      == (is_left(current, word, fact)
        and not (cutoff is some(last) and last.words() < fact.words()))
  }

  if found.is_empty() {
    if cutoff is not none { panic("the cutoff is one of the facts") }
    return none
  }

  Batch { word, facts: Frozen.of(in_order(found)) }
}

fn in_order(take list: List<Fact>) -> List<Fact> {
  proved require every later in 0..list.size, earlier in 0..later { list[earlier] != list[later] }

  claim facts.are_in_order(result)
  claim every fact: Fact { result.has(fact) == (old list).has(fact) }

  prove every a: Fact, b: Fact { (a.words() == b.words()) == (a == b) } by {
    facts.words_decide(a, b)
  }

  list.sort_with(facts.is_before)
  list
}

// Returns the last fact of a full batch, or none if there aren't enough to fill one.
fn cutoff_for(current: Board, word: Text, max_size: Size) -> Fact? {
  require max_size > 0

  if current.fact_count() < max_size { return none }
  var first = Heap<Fact>()
  current.each_fact(fact => {
    if not covers(word, fact) { return }
    if first.size < max_size {
      first.push(fact, is_later)
    } else if first.peek() is some(last) and facts.is_before(fact, last) {
      first.replace_first(fact, is_later)
    }
  })

  if first.size == max_size { first.pop(is_later) } else { none }
}

fn is_later(a: Fact, b: Fact) -> Bool { facts.is_before(b, a) }

// A job keeps its facts, which WITHDRAW can't touch either.
fn covers(word: Text, fact: Fact) -> Bool {
  claim result == is_covered(word, fact)

  fact.has_after_first(word) and not taken.is_reserved(fact)
}
