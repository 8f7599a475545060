import random
import ./helpers { everything, fact, story }
import ./protocol

test "the history only has what changed the facts" {
  var board = Board {}
  for text in ["driver ana", "driver ana", "driver bo"] { board.publish(fact(text), no_deadline) }
  board.withdraw(fact("driver ana"))
  expect board.withdraw(fact("driver ana")) fails :no_such_fact

  expect story(board.history)
    == ["published driver ana", "published driver bo", "withdrawn driver ana"]
  expect board.snapshot(everything, []) == Snapshot { facts: [fact("driver bo")], position: 3 }
}

test "a snapshot only has the facts that fit a pattern, and have the chosen words" {
  var board = Board {}
  for text in ["tows T1 T1", "tows T1 T2", "tows T2 T2", "tows T2", "hold T2 x ray", "seal T1"] {
    board.publish(fact(text), no_deadline)
  }

  query = protocol.parse_query("tows ?t ?t, not hold ?t *")
  expect Set.of(board.snapshot(query, []).facts)
    == Set.of([fact("tows T1 T1"), fact("tows T2 T2"), fact("hold T2 x ray")])
  expect board.snapshot(query, [some("T1")]).facts == [fact("tows T1 T1")]
}

test "facts expire at their deadlines, earliest first" {
  start = Clock.monotonic()
  var board = Board {}
  for (text, lifetime) in [("c", 3s), ("b", 1s), ("a", 2s)] {
    board.publish(fact(text), start + lifetime)
  }

  expect board.expire(start + 999ms)
  expect board.history.end == 3
  expect board.expire(start + 2s)
  expect story(board.history)[3..] == ["expired b", "expired a"]
  expect board.next_timer() == start + 3s
}

test "the later of two deadlines counts, in either order" {
  start = Clock.monotonic()
  later = each(start + 9s, no_deadline)
  var board = Board {}
  for deadline in each([start + 1s, later], [later, start + 1s]) {
    board.publish(fact("hold"), deadline)
  }

  expect board.expire(start + 8s)
  expect story(board.history) == ["published hold"] and board.deadline(fact("hold")) == later
}

test "a withdrawn fact's deadline doesn't apply when it's published again" {
  start = Clock.monotonic()
  var board = Board {}
  board.publish(fact("hold"), start + 1s)
  board.withdraw(fact("hold"))
  board.publish(fact("hold"), no_deadline)

  expect board.expire(start + 1h)
  expect story(board.history) == ["published hold", "withdrawn hold", "published hold"]
}

test "renewals and withdrawals don't pile up timers, or lose another fact's" {
  start = Clock.monotonic()
  var board = Board {}
  board.publish(fact("slot"), start + 1s)
  withdraws = each(false, true)
  for n in 0..100 {
    if withdraws and n > 0 { board.withdraw(fact("alive")) }
    board.publish(fact("alive"), start + 1h + 1s * n)
  }

  var timers = copy board.timers
  for timer in [(start + 1s, fact("slot")), (start + 1h + 99s, fact("alive"))] {
    timers.remove(timer)
  }

  expect timers.first() is none

  expect board.expire(start + 2h)
  expect story(board.history)[if withdraws { 200 } else { 2 }..]
    == ["expired slot", "expired alive"]
}

// Few facts and deadlines make for many ties and renewals.
test "every overdue fact expires, by deadline and then by its words" {
  var rng = random.new(each(0..50)), board = Board {}, now = Clock.monotonic()
  var deadlines = Map<Text, MonotonicTime>()
  for _ in 0..100 {
    text = ["a", "a b", "a-b", "b", "c"][rng.below(5)]
    match rng.below(5) {
      0..=2 => {
        deadline = if rng.below(8) == 0 { no_deadline } else { now + 1s * (1 + rng.below(6)) }
        board.publish(fact(text), deadline)
        deadlines[text] = max(deadline, deadlines.get(text) else deadline)
      }
      3 => if deadlines.swap_remove(text) is not none { board.withdraw(fact(text)) }
      else => {
        now += 1s * rng.below(4)
        before = board.history.end
        expect board.expire(now)

        due = deadlines.keys().filter(name => deadlines[name] <= now)
        in_order = due.sorted_by(name => (deadlines[name], name[..]))
        expect story(board.history)[before..] == in_order.map(name => "expired {name}")
        deadlines.retain((_, deadline) => deadline > now)
      }
    }

    expect deadlines.all((_, deadline) => board.next_timer() <= deadline)
  }
}

test "the memory that facts need doesn't depend on what came and went" {
  var rng = random.new(each(0..20)), board = Board {}, now = Clock.monotonic()
  texts: List<Text> = [
    "a",
    "taken R2 J1",
    "b {"x".repeat(60)}",
    "c{" {"x".repeat(64)}".repeat(15)}",
  ]
  for _ in 0..100 {
    chosen = fact(texts[rng.below(texts.size)])
    match rng.below(5) {
      0 => board.publish(chosen, no_deadline)
      1 | 2 => board.publish(chosen, now + 1s * (1 + rng.below(6)))
      3 => if board.deadline(chosen) is not none { board.withdraw(chosen) }
      else => {
        now += 1s * rng.below(4)
        expect board.expire(now)
      }
    }

    var fresh = Board {}
    for left in board.snapshot(everything, []).facts {
      fresh.publish(left, try board.deadline(left))
    }

    expect board.bytes_needed == fresh.bytes_needed
  }
}

test "freeing memory keeps the facts, their timers and the last 1,000 changes" {
  start = Clock.monotonic()
  var board = Board {}
  for n in 0..2_100 { board.publish(fact("slot {n}"), start + 1s) }
  for n in 0..1_000 { board.withdraw(fact("slot {n}")) }
  snapshot = board.snapshot(everything, [])
  latest = board.history.between(2_000, 3_100)

  while board.shorten_history(600) {}
  expect board.history.earliest == 500
  while board.shorten_history(3_100) {}
  expect board.snapshot(everything, []) == snapshot
  expect board.history.between(2_000, 3_100) == latest
  expect board.history.between(1_999, 3_100) fails history.FellBehind {}

  while not board.expire(start + 1s) {}
  expect board.snapshot(everything, []).facts.is_empty()
}
