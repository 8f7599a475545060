// The times at which facts expire, earliest first. A PriorityQueue can only remove its first item,
// so this is a balanced (AVL) tree. Its copies share their nodes, which makes a draft of it cheap.
import ./facts { Fact }

pub type Timer = (MonotonicTime, Fact)

pub type Timers { tree: Tree = :empty }
  claim @tree.is_sorted()

pub fn Timers.new() -> Timers {
  claim every timer: Timer { not result.has(timer) }

  Timers {}
}

pub spec fn Timers.has(self, timer: Timer) -> Bool { @tree.has(timer) }

pub fn Timers.first(self) -> Timer? {
  claim if result is some(first) { @has(first) }
  claim every timer: Timer {
    if @has(timer) { result is some(first) and first <= timer }
  }

  @tree.first()
}

pub fn Timers.add(edit self, timer: Timer) {
  claim every other: Timer { @has(other) == (other == timer or (old self).has(other)) }

  @tree = @tree.plus(timer)
}

pub fn Timers.remove(edit self, timer: Timer) {
  claim every other: Timer { @has(other) == (other != timer and (old self).has(other)) }

  @tree = @tree.minus(timer)
}

// ## The tree

type Tree = empty | node(Frozen<Node>)
data Node { before: Tree, timer: Timer, after: Tree, height: Int }

spec fn Tree.has(self, timer: Timer) -> Bool {
  self is :node(node) and (node.before.has(timer) or timer == node.timer or node.after.has(timer))
}

spec fn Tree.is_sorted(self) -> Bool {
  :node(node) = self else return true
  node.before.is_sorted()
    and node.after.is_sorted()
    and separates(node.before, node.timer, node.after)
}

spec fn separates(before: Tree, timer: Timer, after: Tree) -> Bool {
  (every other: Timer {
    if before.has(other) { other < timer }
  })
    and (every other: Timer {
      if after.has(other) { timer < other }
    })
}

fn Tree.first(self) -> Timer? {
  claim if result is some(first) { @has(first) } else { self is :empty }
  claim every timer: Timer {
    if @is_sorted() and @has(timer) { result is some(first) and first <= timer }
  }

  :node(node) = self else return none
  node.before.first() else node.timer
}

fn Tree.plus(self, timer: Timer) -> Tree {
  claim every other: Timer { result.has(other) == (other == timer or @has(other)) }
  claim if @is_sorted() { result.is_sorted() }

  :node(node) = self else return join(:empty, timer, :empty)
  if timer < node.timer {
    return balance(node.before.plus(timer), node.timer, node.after)
  }

  if node.timer < timer {
    return balance(node.before, node.timer, node.after.plus(timer))
  }

  self
}

fn Tree.minus(self, timer: Timer) -> Tree {
  proved require @is_sorted()

  claim every other: Timer { result.has(other) == (other != timer and @has(other)) }
  claim result.is_sorted()

  :node(node) = self else return :empty
  if timer < node.timer {
    return balance(node.before.minus(timer), node.timer, node.after)
  }

  if node.timer < timer {
    return balance(node.before, node.timer, node.after.minus(timer))
  }

  next = node.after.first() else return node.before
  balance(node.before, next, node.after.minus(next))
}

// Like `join`, but evens out two sides whose heights differ by two.
fn balance(before: Tree, timer: Timer, after: Tree) -> Tree {
  claim is_join(result, before, timer, after)

  if before is :node(left) and left.height > after.height() + 1 {
    if left.after is :node(middle) and middle.height > left.before.height() {
      return join(
        join(left.before, left.timer, middle.before),
        middle.timer,
        join(middle.after, timer, after),
      )
    }

    return join(left.before, left.timer, join(left.after, timer, after))
  }

  if after is :node(right) and right.height > before.height() + 1 {
    if right.before is :node(middle) and middle.height > right.after.height() {
      return join(
        join(before, timer, middle.before),
        middle.timer,
        join(middle.after, right.timer, right.after),
      )
    }

    return join(join(before, timer, right.before), right.timer, right.after)
  }

  join(before, timer, after)
}

fn join(before: Tree, timer: Timer, after: Tree) -> Tree {
  claim is_join(result, before, timer, after)

  :node(Frozen.of(Node { before, timer, after, height: 1 + max(before.height(), after.height()) }))
}

// Whether a tree has just the timers of these parts, and is sorted if they are.
spec fn is_join(tree: Tree, before: Tree, timer: Timer, after: Tree) -> Bool {
  (every other: Timer {
    tree.has(other) == (before.has(other) or other == timer or after.has(other))
  })
    and if before.is_sorted() and after.is_sorted() and separates(before, timer, after) {
      tree.is_sorted()
    }
}

fn Tree.height(self) -> Int {
  if self is :node(node) { node.height } else { 0 }
}
