// Facts in the order of some key, such as their deadlines. A PriorityQueue can only remove its
// first item, and a Table never gives its memory back, so this is a balanced (AVL) tree. Its copies
// share their nodes, which makes a draft of it cheap.
import ./facts { Fact }

pub type SortedFacts<K: Ordered + Copy + Owned> { tree: Tree<K> = :empty }
  claim @tree.is_sorted()

pub fn SortedFacts.new<K: Ordered + Copy + Owned>() -> SortedFacts<K> {
  claim every entry: (K, Fact) { not result.has(entry) }

  SortedFacts {}
}

pub spec fn SortedFacts.has(self, entry: (K, Fact)) -> Bool { @tree.has(entry) }

pub fn SortedFacts.first(self) -> (K, Fact)? {
  claim if result is some(first) { @has(first) }
  claim every entry: (K, Fact) {
    if @has(entry) {
      result is some(first) and (first == entry or precedes(first, entry))
    }
  }

  @tree.first()
}

// Returns the facts that have this key, in order.
pub fn SortedFacts.facts_of(self, key: K) -> List<Fact> {
  claim every fact: Fact { result.has(fact) == @has((key, fact)) }
  claim facts.are_in_order(result)

  @tree.facts_of(key)
}

pub fn SortedFacts.add(edit self, entry: (K, Fact)) {
  claim every other: (K, Fact) { @has(other) == (other == entry or (old self).has(other)) }

  @tree = @tree.plus(entry)
}

pub fn SortedFacts.remove(edit self, entry: (K, Fact)) {
  claim every other: (K, Fact) { @has(other) == (other != entry and (old self).has(other)) }

  @tree = @tree.minus(entry)
}

// Entries are sorted by their keys, and then by their facts' words.
pub spec fn precedes<K: Ordered + Copy + Owned>(a: (K, Fact), b: (K, Fact)) -> Bool {
  a.0 < b.0 or (a.0 == b.0 and a.1.words() < b.1.words())
}

fn is_before<K: Ordered + Copy + Owned>(a: (K, Fact), b: (K, Fact)) -> Bool {
  claim result == precedes(a, b)
  claim result or precedes(b, a) or a == b

  proof facts.words_decide(a.1, b.1)
  if a.0 == b.0 { facts.is_before(a.1, b.1) } else { a.0 < b.0 }
}

// ## The tree

type Tree<K: Ordered + Copy + Owned> = empty | node(Frozen<Node<K>>)

data Node<K: Ordered + Copy + Owned> {
  before: Tree<K>,
  entry: (K, Fact),
  after: Tree<K>,
  height: Int,
  // With a key of 8 bytes, a node then takes the same room as a piece of a fact, so either can
  // take the place of the other.
  padding: [u8; 32] = [0; 32],
}

spec fn Tree.has(self, entry: (K, Fact)) -> Bool {
  self is :node(node) and (node.before.has(entry) or entry == node.entry or node.after.has(entry))
}

spec fn Tree.is_sorted(self) -> Bool {
  :node(node) = self else return true
  node.before.is_sorted()
    and node.after.is_sorted()
    and separates(node.before, node.entry, node.after)
}

spec fn separates<K: Ordered + Copy + Owned>(
  before: Tree<K>,
  entry: (K, Fact),
  after: Tree<K>,
) -> Bool {
  (every other: (K, Fact) {
    if before.has(other) { precedes(other, entry) }
  })
    and (every other: (K, Fact) {
      if after.has(other) { precedes(entry, other) }
    })
}

fn Tree.first(self) -> (K, Fact)? {
  claim if result is some(first) { @has(first) } else { self is :empty }
  claim every entry: (K, Fact) {
    if @is_sorted() and @has(entry) {
      result is some(first) and (first == entry or precedes(first, entry))
    }
  }

  :node(node) = self else return none
  node.before.first() else node.entry
}

fn Tree.facts_of(self, key: K) -> List<Fact> {
  proved require @is_sorted()

  claim every fact: Fact { result.has(fact) == @has((key, fact)) }
  claim facts.are_in_order(result)

  :node(node) = self else return []
  if key < node.entry.0 { return node.before.facts_of(key) }
  if node.entry.0 < key { return node.after.facts_of(key) }
  node.before.facts_of(key) + [node.entry.1] + node.after.facts_of(key)
}

fn Tree.plus(self, entry: (K, Fact)) -> Tree<K> {
  claim every other: (K, Fact) { result.has(other) == (other == entry or @has(other)) }
  claim if @is_sorted() { result.is_sorted() }

  :node(node) = self else return join(:empty, entry, :empty)
  if is_before(entry, node.entry) {
    return balance(node.before.plus(entry), node.entry, node.after)
  }

  if is_before(node.entry, entry) {
    return balance(node.before, node.entry, node.after.plus(entry))
  }

  self
}

fn Tree.minus(self, entry: (K, Fact)) -> Tree<K> {
  proved require @is_sorted()

  claim every other: (K, Fact) { result.has(other) == (other != entry and @has(other)) }
  claim result.is_sorted()

  :node(node) = self else return :empty
  if is_before(entry, node.entry) {
    return balance(node.before.minus(entry), node.entry, node.after)
  }

  if is_before(node.entry, entry) {
    return balance(node.before, node.entry, node.after.minus(entry))
  }

  next = node.after.first() else return node.before
  balance(node.before, next, node.after.minus(next))
}

// Like `join`, but evens out two sides whose heights differ by two.
fn balance<K: Ordered + Copy + Owned>(
  before: Tree<K>,
  entry: (K, Fact),
  after: Tree<K>,
) -> Tree<K> {
  claim is_join(result, before, entry, after)

  if before is :node(left) and left.height > after.height() + 1 {
    if left.after is :node(middle) and middle.height > left.before.height() {
      return join(
        join(left.before, left.entry, middle.before),
        middle.entry,
        join(middle.after, entry, after),
      )
    }

    return join(left.before, left.entry, join(left.after, entry, after))
  }

  if after is :node(right) and right.height > before.height() + 1 {
    if right.before is :node(middle) and middle.height > right.after.height() {
      return join(
        join(before, entry, middle.before),
        middle.entry,
        join(middle.after, right.entry, right.after),
      )
    }

    return join(join(before, entry, right.before), right.entry, right.after)
  }

  join(before, entry, after)
}

fn join<K: Ordered + Copy + Owned>(before: Tree<K>, entry: (K, Fact), after: Tree<K>) -> Tree<K> {
  claim is_join(result, before, entry, after)

  :node(Frozen.of(Node { before, entry, after, height: 1 + max(before.height(), after.height()) }))
}

// Whether a tree has just the entries of these parts, and is sorted if they are.
spec fn is_join<K: Ordered + Copy + Owned>(
  tree: Tree<K>,
  before: Tree<K>,
  entry: (K, Fact),
  after: Tree<K>,
) -> Bool {
  (every other: (K, Fact) {
    tree.has(other) == (before.has(other) or other == entry or after.has(other))
  })
    and if before.is_sorted() and after.is_sorted() and separates(before, entry, after) {
      tree.is_sorted()
    }
}

fn Tree.height(self) -> Int {
  if self is :node(node) { node.height } else { 0 }
}
