import runtime
import ./bookmarks { Bookmark }
import ./helpers { everything, fact }

with Shared = new()

fn has(text: Str) -> Bool { snapshot(everything, []).facts.has(fact(text)) }

test "a request finds a fact until the very moment that its time is up" {
  publish(fact("hold R2"), 90s)
  _ = tasks.sleep(90s - 1ms)
  expire_overdue_facts()
  expect has("hold R2")

  _ = tasks.sleep(1ms)
  expire_overdue_facts()
  expect not has("hold R2")
}

test "the timer expires a fact within a millisecond, whatever it was waiting for" {
  tasks.cancel_when(() => {
    match each(0..4) {
      0 => {}
      1 => publish(fact("slot A"), 1h)
      2 => publish(fact("hold R2"), 30s)
      else => {
        publish(fact("hold R2"), 1h)
        withdraw(fact("hold R2"))
      }
    }

    _ = tasks.sleep(1s)
    publish(fact("hold R2"), 90s)
    _ = tasks.sleep(90s - 1ms)
    expect has("hold R2")
    _ = tasks.sleep(2ms)
    expect not has("hold R2")
  }, keep_expiring_facts)
}

test "one call expires every overdue fact, however many changes that takes" {
  count = each(249, 250, 251, 600)
  for n in 0..count { publish(fact("slot {n}"), 1s) }
  _ = tasks.sleep(1s)
  expire_overdue_facts()
  expect snapshot(everything, []) == Snapshot { facts: [], position: 2 * count }
}

test "one call purges every fact, however many changes that takes and however short memory is" {
  for n in 0..600 { publish(fact("slot {n} R2"), 1h) }
  runtime.simulate_memory_shortage(each(false, true))
  purge("R2")
  expect snapshot(everything, []) == Snapshot { facts: [], position: 1_200 }
}

test "changes are kept from the earliest bookmark on, and the last 1,000 always are" {
  for n in 0..3_000 { publish(fact("slot {n}"), none) }
  var bookmark = Bookmark()
  bookmark.place_at(each(500, 749))
  forget_heard_changes()
  expect changes_between(500, 3_000).size == 2_500
  expect changes_between(499, 3_000) fails history.FellBehind {}

  bookmark.take_out()
  forget_heard_changes()
  expect changes_between(2_000, 3_000).size == 1_000
  expect changes_between(1_999, 3_000) fails history.FellBehind {}
}

test "while memory is short, only a new fact is refused" {
  publish(fact("hold R2"), 90s)
  publish(fact("slot A"), 1h)
  runtime.simulate_memory_shortage(true)
  expect publish(fact("slot B"), none) fails :too_many_facts
  withdraw(fact("slot A"))
  publish(fact("hold R2"), 100s)

  _ = tasks.sleep(99s)
  expire_overdue_facts()
  expect snapshot(everything, []).facts == [fact("hold R2")]
  _ = tasks.sleep(1s)
  expire_overdue_facts()
  expect not has("hold R2")
}
