import random
import ./facts { Fact }
import ./helpers { fact }

// The proofs cover which entries there are, and their order. This is what keeps the tree fast.
fn Tree.is_balanced(self) -> Bool {
  :node(node) = self else return true
  (left, right) = (node.before.height(), node.after.height())
  node.height == 1 + max(left, right)
    and (left - right).abs() <= 1
    and node.before.is_balanced()
    and node.after.is_balanced()
}

// Each step is on a copy, as it is in a change to the board.
test "the first timer is the earliest of those that haven't been removed" {
  start = Clock.monotonic()
  var rng = random.new(each(0..20))
  var timers = SortedFacts<MonotonicTime>()
  var pending = List<(MonotonicTime, Fact)>()
  for step in 0..600 {
    var draft = copy timers
    if step < 300 and rng.below(3) > 0 {
      timer = (start + 1s * rng.below(50), fact("slot {rng.below(3)}"))
      draft.add(timer)
      pending.push_unique(timer)
      pending.sort_by(((time, slot)) => (time, slot.text()))
    } else if not pending.is_empty() {
      draft.remove(pending.remove(if rng.below(2) == 0 { 0 } else { rng.below(pending.size) }))
    }

    timers = draft
    expect timers.first() == pending.first() and timers.tree.is_balanced()
  }
}

test "a key's facts are listed in order" {
  var sorted = SortedFacts<Int>()
  for n in reverse 0..30 { sorted.add((n % 3, fact("slot {n.zero_pad(2)}"))) }
  expect sorted.facts_of(1) == List.filled_by(10, n => fact("slot {(3 * n + 1).zero_pad(2)}"))
  expect sorted.facts_of(3).is_empty()
}
