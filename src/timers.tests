import random
import ./helpers { fact }

// This is what `is_in_order` assumes. Each step is on a copy, as it is in a change to the board.
test "the first timer is the earliest of those that haven't been removed" {
  start = Clock.monotonic()
  var rng = random.new(each(0..20)), timers = Timers(), pending = List<Timer>()
  for step in 0..600 {
    var draft = copy timers
    if step < 300 and rng.below(3) > 0 {
      timer = (start + 1s * rng.below(50), fact("slot {rng.below(3)}"))
      draft.add(timer)
      pending.push(timer)
      pending.sort()
    } else {
      draft.remove_first()
      if not pending.is_empty() { _ = pending.remove(0) }
    }

    timers = draft
    expect timers.first() == pending.first() and timers.size() == pending.size
  }
}
