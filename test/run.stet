// Runs the built server at its largest sizes, on real sockets. PROGRAM is its path, and PORT is a
// free port.
import net
import settings
import tasks
import ./harness { ask, check, connect, request, send_all, with_server }

const max_facts = 100_000

fn main() {
  port = settings.port("PORT") else panic("PORT isn't set")
  with_server(port, () => a_full_yard(port))
  with_server(port, () => the_largest_facts(port))
  with_server(port, () => a_burst_with_a_stalled_dispatcher(port))
  with_server(port, () => a_stalled_dispatcher_within_its_limit(port))
  with_server(port, () => exactly_the_most_combinations(port))
  with_server(port, () => many_dispatchers(port))
}

fn a_full_yard(port: net.Port) {
  var gate = connect(port), dispatch = connect(port)
  loads = max_facts / 4
  send_all(edit gate, loads, n => "PUBLISH driver D{n} T{n}")
  send_all(edit gate, loads, n => "PUBLISH tractor T{n} ok")
  send_all(edit gate, loads, n => "PUBLISH hitched T{n} R{n}")
  patterns = "driver ?d ?t, tractor ?t ok, hitched ?t ?r, paperwork ?r cleared, not hold ?r _"
  check(request(edit dispatch, "SUBSCRIBE ready {patterns}") == "OK", "nothing is ready yet")

  send_all(edit gate, loads, n => "PUBLISH paperwork R{n} cleared ttl=1s")
  var formed = 0, broken = 0
  while broken < loads {
    line = dispatch.next_line()
    if line == "MATCH ready d=D{formed} r=R{formed} t=T{formed}" {
      formed += 1
    } else {
      check(
        line.starts_with("UNMATCH ready ") and line.contains(" because expired paperwork "),
        line,
      )
      broken += 1
    }
  }

  check(formed == loads, "every load was announced")

  // These patterns have 625 million combinations.
  runaway = "driver ?d _, hitched _ ?r"
  check(
    request(edit dispatch, "SUBSCRIBE all {runaway}").starts_with("ERR too-many-matches "),
    runaway,
  )
  check(request(edit dispatch, "SUBSCRIBE later go, {runaway}") == "OK", "it has no matches yet")
  check(request(edit dispatch, "PUBLISH go") == "ENDED later too-many-matches", "it's ended")
}

fn the_largest_facts(port: net.Port) {
  var gate = connect(port), dispatch = connect(port)
  send_all(edit gate, max_facts, n => "PUBLISH{" {n.zero_pad(64)}".repeat(16)} ttl=1h")
  check(request(edit gate, "PUBLISH one more").starts_with("ERR too-many-facts "), "it's full")
  check(
    request(edit gate, "PUBLISH{" {"0".repeat(64)}".repeat(16)}") == "OK",
    "renewing still works",
  )

  dispatch.send("SUBSCRIBE all {List.filled_by(16, n => "?v{n}").join(" ")}\n")
  for n in 0..max_facts {
    check(dispatch.next_line().starts_with("MATCH all v0={n.zero_pad(64)} "), "match {n}")
  }

  check(dispatch.next_line() == "OK", "that's all of them")

  pairs = List.filled_by(16, n => "v{n}={(max_facts - 1).zero_pad(64)}").join(" ")
  longest_take = "TAKE {"J".repeat(64)} all {pairs} ttl=1h"
  check(request(edit dispatch, longest_take).starts_with("ERR too-many-facts "), "it's still full")
  check(request(edit gate, "WITHDRAW{" {"0".repeat(64)}".repeat(16)}") == "OK", "one goes")
  check(ask(edit dispatch, longest_take) == "OK", "its one word fits")
}

// The burst is longer than the broker's history, and than what the sockets can hold.
fn a_burst_with_a_stalled_dispatcher(port: net.Port) {
  changes = 600_000
  var stalled = connect(port), reading = connect(port), gate = connect(port)
  check(request(edit stalled, "SUBSCRIBE seen blink ?n") == "OK", "one subscribes")
  check(request(edit reading, "SUBSCRIBE seen blink ?n") == "OK", "the other subscribes")

  for start in 0..changes by 10_000 {
    send_all(edit gate, 10_000, n => blink_request(start + n))
    for n in start..start + 10_000 {
      check(reading.next_line() == blink_announcement(n), "change {n}")
    }
  }

  for n in 0..changes {
    line = stalled.next_line()
    if line == "BYE behind" { return }
    check(line == blink_announcement(n), "nothing is skipped before the goodbye")
  }

  panic("the stalled dispatcher never fell behind")
}

// Every fact comes and then expires, which makes 200,000 changes, before it reads any.
fn a_stalled_dispatcher_within_its_limit(port: net.Port) {
  var stalled = connect(port), gate = connect(port)
  check(request(edit stalled, "SUBSCRIBE seen blink ?n") == "OK", "it subscribes")
  send_all(edit gate, max_facts, n => "PUBLISH blink {n.zero_pad(64)} ttl=1s")
  _ = tasks.sleep(1100ms)
  check(request(edit gate, "SUBSCRIBE left blink ?n") == "OK", "no fact outlives its ttl")

  var formed = 0, broken = 0
  while broken < max_facts {
    line = stalled.next_line()
    if line == "MATCH seen n={formed.zero_pad(64)}" {
      formed += 1
    } else {
      word = broken.zero_pad(64)
      check(broken < formed and line == "UNMATCH seen n={word} because expired blink {word}", line)
      broken += 1
    }
  }

  check(request(edit stalled, "PING") == "OK", "it's still connected")
}

// 400 drivers and 250 tractors make 100,000 pairs. There's no `go`, so none is announced.
fn exactly_the_most_combinations(port: net.Port) {
  var gate = connect(port), dispatch = connect(port)
  send_all(edit gate, 400, n => "PUBLISH driver D{n}")
  send_all(edit gate, 250, n => "PUBLISH tractor T{n}")
  subscribe = "SUBSCRIBE pairs driver ?d, tractor ?t, go"
  check(request(edit dispatch, subscribe) == "OK", "it's at the limit")
  check(request(edit dispatch, "WITHDRAW driver D0") == "OK", "it goes under the limit")
  check(request(edit dispatch, "PUBLISH driver D0") == "OK", "it's at the limit again")
  check(
    request(edit dispatch, "PUBLISH driver D400") == "ENDED pairs too-many-matches",
    "it's over",
  )
  check(dispatch.next_line() == "OK", "the fact is still published")
  check(request(edit dispatch, subscribe).starts_with("ERR too-many-matches "), "it's refused")
  reply = request(edit dispatch, "TAKE J1 pairs d=D1")
  check(reply.starts_with("ERR no-such-subscription "), reply)
}

fn blink_request(n: Int) -> Text {
  "{if n % 2 == 0 { "PUBLISH" } else { "WITHDRAW" }} blink {(n / 2).zero_pad(64)}"
}

fn blink_announcement(n: Int) -> Text {
  word = (n / 2).zero_pad(64)
  if n % 2 == 0 {
    "MATCH seen n={word}"
  } else {
    "UNMATCH seen n={word} because withdrawn blink {word}"
  }
}

fn many_dispatchers(port: net.Port) {
  _ = tasks.map_index(200, n => {
    var client = connect(port)
    client.send("PUBLISH driver D{n}\nSUBSCRIBE all driver ?d\n")
    var seen = Set<Text>()
    while seen.size < 200 {
      line = client.next_line()
      check(line == "OK" or (line.starts_with("MATCH all d=D") and seen.add(line)), line)
    }
  })
}
