// Finds the facts that a purge covers. There may be no room for a list of them all, so they come in
// batches, and each batch searches the board again.
import ./board { Board }
import ./facts { Fact }
import ./taken

pub spec fn is_covered(word: Text, fact: Fact) -> Bool {
  (any at in 1..fact.words().size { fact.words()[at] == word }) and fact.words()[0] != "taken"
}

// Whether a purge of this word has yet to withdraw this fact.
pub spec fn is_left(current: Board, word: Text, fact: Fact) -> Bool {
  is_covered(word, fact) and current.deadline(fact) is not none
}

// The facts are frozen so that a change doesn't copy them. The first `done` have been withdrawn.
pub data Batch { word: Text, facts: Frozen<List<Fact>>, done: Size = 0 }

// Whether the rest of the batch has just the first of the facts that are left, in order.
pub spec fn Batch.is_next(self, current: Board) -> Bool {
  @done < @facts.size and facts.are_in_order(@facts) and every fact: Fact {
    @facts[@done..].has(fact)
      == (is_left(current, @word, fact) and fact.words() <= @facts[@facts.size - 1].words())
  }
}

// Returns the first of the facts that are left, in order, or none if there aren't any.
pub fn next_batch(current: Board, word: Text, max_size: Size) -> Batch? {
  claim (result is none) == every fact: Fact { not is_left(current, word, fact) }
  claim if result is some(batch) { batch.word == word and batch.is_next(current) }

  cutoff = cutoff_for(current, word, max_size)
  found = current.facts_where(
    fact => covers(word, fact) and not (cutoff is some(last) and is_later(fact, last))
  )
  prove every fact: Fact {
    found.has(fact)
      == (is_left(current, word, fact)
        and not (cutoff is some(last) and last.words() < fact.words()))
  }

  if found.is_empty() {
    if cutoff is not none { panic("the cutoff is one of the facts") }
    return none
  }

  Batch { word, facts: Frozen.of(in_order(found)) }
}

fn in_order(take list: List<Fact>) -> List<Fact> {
  proved require every later in 0..list.size, earlier in 0..later { list[earlier] != list[later] }

  claim facts.are_in_order(result)
  claim every fact: Fact { result.has(fact) == (old list).has(fact) }

  prove every a: Fact, b: Fact { (a.words() == b.words()) == (a == b) } by {
    facts.words_decide(a, b)
  }

  list.sort_with(facts.is_before)
  list
}

// Returns the last fact of a full batch, or none if there aren't enough to fill one.
fn cutoff_for(current: Board, word: Text, max_size: Size) -> Fact? {
  require max_size > 0

  if current.fact_count() < max_size { return none }
  var first = Heap<Fact>()
  current.each_fact(fact => {
    if not covers(word, fact) { return }
    if first.size < max_size {
      first.push(fact, is_later)
    } else if first.peek() is some(last) and facts.is_before(fact, last) {
      first.replace_first(fact, is_later)
    }
  })

  if first.size == max_size { first.pop(is_later) } else { none }
}

fn is_later(a: Fact, b: Fact) -> Bool { facts.is_before(b, a) }

// A job keeps its facts, which WITHDRAW can't touch either.
fn covers(word: Text, fact: Fact) -> Bool {
  claim result == is_covered(word, fact)

  fact.has_after_first(word) and not taken.is_reserved(fact)
}
