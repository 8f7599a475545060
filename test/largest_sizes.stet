// Runs the built server at its largest sizes, on real sockets. PROGRAM is its path, and PORT is a
// free port.
import net
import settings
import tasks
import ./harness {
  check, connect, expect_line, expect_ok, expect_ok_after_news, expect_refused, pass_through,
  send_all, with_server,
}
import ./yard { as_pairs, largest, max_facts, variables }

fn main() {
  port = settings.port("PORT") else panic("PORT isn't set")
  with_server(port, () => a_full_yard(port))
  with_server(port, () => the_largest_facts(port))
  with_server(port, () => a_burst_with_a_stalled_dispatcher(port))
  with_server(port, () => a_stalled_dispatcher_within_its_limit(port))
  with_server(port, () => exactly_the_most_combinations(port))
  with_server(port, () => many_dispatchers(port))
}

fn a_full_yard(port: net.Port) {
  var gate = connect(port), dispatch = connect(port)
  loads = max_facts / 4
  send_all(edit gate, loads, n => "PUBLISH driver D{n} T{n}")
  send_all(edit gate, loads, n => "PUBLISH tractor T{n} ok")
  send_all(edit gate, loads, n => "PUBLISH hitched T{n} R{n}")
  patterns = "driver ?d ?t, tractor ?t ok, hitched ?t ?r, paperwork ?r cleared, not hold ?r _"
  expect_ok(edit dispatch, "SUBSCRIBE ready {patterns}")

  send_all(edit gate, loads, n => "PUBLISH paperwork R{n} cleared ttl=1s")
  var formed = 0, broken = 0
  while broken < loads {
    line = dispatch.next_line()
    if line == "MATCH ready d=D{formed} r=R{formed} t=T{formed}" {
      formed += 1
    } else {
      check(
        line.starts_with("UNMATCH ready ") and line.contains(" because expired paperwork "),
        line,
      )
      broken += 1
    }
  }

  check(formed == loads, "every load was announced")

  // These patterns have 625 million combinations.
  runaway = "driver ?d _, hitched _ ?r"
  expect_refused(edit dispatch, "SUBSCRIBE all {runaway}", "too-many-matches")
  expect_ok(edit dispatch, "SUBSCRIBE later go, {runaway}")
  expect_ok(edit dispatch, "PUBLISH go", ["ENDED later too-many-matches"])
}

fn the_largest_facts(port: net.Port) {
  var gate = connect(port), dispatch = connect(port)
  send_all(edit gate, max_facts, n => largest.publish_line(0, n))
  expect_refused(edit gate, "PUBLISH one more", "too-many-facts")
  expect_ok(edit gate, "PUBLISH {largest.fact(0, 0)}")  // A renewal still works.

  dispatch.send("SUBSCRIBE all {variables(16)}\n")
  for n in 0..max_facts {
    check(dispatch.next_line().starts_with("MATCH all v0={n.zero_pad(64)} "), "match {n}")
  }

  expect_line(edit dispatch, "OK")

  pairs = as_pairs(largest.fact(0, max_facts - 1))
  longest_take = "TAKE {"J".repeat(64)} all {pairs} ttl=1h"
  expect_refused(edit dispatch, longest_take, "too-many-facts")
  expect_ok(edit gate, "WITHDRAW {largest.fact(0, 0)}")
  expect_ok_after_news(edit dispatch, longest_take)  // Its one word now fits.
}

// The burst is longer than the broker's history, and than what the sockets can hold.
fn a_burst_with_a_stalled_dispatcher(port: net.Port) {
  changes = 600_000
  var stalled = connect(port), reading = connect(port), gate = connect(port)
  expect_ok(edit stalled, "SUBSCRIBE seen blink ?n")
  expect_ok(edit reading, "SUBSCRIBE seen blink ?n")

  for start in 0..changes by 10_000 {
    pass_through(edit gate, 5_000, n => "blink {(start / 2 + n).zero_pad(64)}")
    for n in start..start + 10_000 { expect_line(edit reading, blink_announcement(n)) }
  }

  for n in 0..changes {
    line = stalled.next_line()
    if line == "BYE behind" { return }
    check(line == blink_announcement(n), "nothing is skipped before the goodbye")
  }

  panic("the stalled dispatcher never fell behind")
}

// Every fact comes and then expires, which makes 200,000 changes, before it reads any.
fn a_stalled_dispatcher_within_its_limit(port: net.Port) {
  var stalled = connect(port), gate = connect(port)
  expect_ok(edit stalled, "SUBSCRIBE seen blink ?n")
  send_all(edit gate, max_facts, n => "PUBLISH blink {n.zero_pad(64)} ttl=1s")
  _ = tasks.sleep(1100ms)
  expect_ok(edit gate, "SUBSCRIBE left blink ?n")  // No fact outlives its ttl.

  var formed = 0, broken = 0
  while broken < max_facts {
    line = stalled.next_line()
    if line == "MATCH seen n={formed.zero_pad(64)}" {
      formed += 1
    } else {
      word = broken.zero_pad(64)
      check(broken < formed and line == "UNMATCH seen n={word} because expired blink {word}", line)
      broken += 1
    }
  }

  expect_ok(edit stalled, "PING")
}

// 400 drivers and 250 tractors make 100,000 pairs. There's no `go`, so none is announced.
fn exactly_the_most_combinations(port: net.Port) {
  var gate = connect(port), dispatch = connect(port)
  send_all(edit gate, 400, n => "PUBLISH driver D{n}")
  send_all(edit gate, 250, n => "PUBLISH tractor T{n}")
  subscribe = "SUBSCRIBE pairs driver ?d, tractor ?t, go"
  expect_ok(edit dispatch, subscribe)
  expect_ok(edit dispatch, "WITHDRAW driver D0")
  expect_ok(edit dispatch, "PUBLISH driver D0")

  // One more driver puts it over the limit, and is still published.
  expect_ok(edit dispatch, "PUBLISH driver D400", ["ENDED pairs too-many-matches"])
  expect_refused(edit dispatch, subscribe, "too-many-matches")
  expect_refused(edit dispatch, "TAKE J1 pairs d=D1", "no-such-subscription")
}

fn blink_announcement(n: Int) -> Text {
  word = (n / 2).zero_pad(64)
  if n % 2 == 0 {
    "MATCH seen n={word}"
  } else {
    "UNMATCH seen n={word} because withdrawn blink {word}"
  }
}

fn many_dispatchers(port: net.Port) {
  _ = tasks.map_index(200, n => {
    var client = connect(port)
    client.send("PUBLISH driver D{n}\nSUBSCRIBE all driver ?d\n")
    var seen = Set<Text>()
    while seen.size < 200 {
      line = client.next_line()
      check(line == "OK" or (line.starts_with("MATCH all d=D") and seen.add(line)), line)
    }
  })
}
