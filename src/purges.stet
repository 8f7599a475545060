// Finds the facts that a purge covers. There may be no room for a list of them all, so they come in
// batches, and each batch searches the board again.
import ./board { Board }
import ./facts { Fact }
import ./taken

// The facts are frozen so that a change doesn't copy them. The first `done` have been withdrawn.
pub data Batch { word: Text, facts: Frozen<List<Fact>>, done: Size = 0 }

// Returns the first of the facts that are left, in order, or none if there aren't any.
pub fn next_batch(current: Board, word: Text, max_size: Size) -> Batch? {
  last = try last_of_batch(current, word, max_size)
  var facts = current.facts_where(fact => covers(word, fact) and fact <= last)
  facts.sort()
  Batch { word, facts: Frozen.of(facts) }
}

fn last_of_batch(current: Board, word: Text, max_size: Size) -> Fact? {
  require max_size > 0

  var first = Heap<Fact>()
  current.each_fact(fact => {
    if not covers(word, fact) { return }
    if first.size < max_size {
      first.push(fact, is_later)
    } else if first.peek() is some(last) and fact < last {
      first.replace_first(fact, is_later)
    }
  })

  first.pop(is_later)
}

fn is_later(a: Fact, b: Fact) -> Bool { a > b }

// A job keeps its facts, which WITHDRAW can't touch either.
fn covers(word: Text, fact: Fact) -> Bool {
  fact.size > 0 and fact[1..].has(word) and not taken.is_reserved(fact)
}
