// Purges the built server at its limits, and while others use it. PROGRAM is its path, and PORT is
// a free port.
import net
import settings
import tasks
import ./harness {
  Client, check, connect, during_flood, expect_ok, expect_ok_after_news, expect_refused, fill,
  pass_through, send_all, with_server,
}
import ./yard { fill_with_dispatchers, max_facts }

fn main() {
  port = settings.port("PORT") else panic("PORT isn't set")
  with_server(port, () => nobody_finds_it_half_done(port))
  for ttl in ["", " ttl=1h"] {
    with_server(port, () => a_full_broker_is_emptied(port, ttl))
    for memory in ["32M", "48M", "64M"] {
      with_server(port, memory, () => a_full_broker_is_emptied(port, ttl))
    }
  }

  with_server(port, "32M", () => subscriptions_have_the_spare_memory(port))
  with_server(port, "256M", () => the_largest_purge(port))
  with_server(port, () => a_desk_that_falls_behind_gets_no_reply(port))
}

fn nobody_finds_it_half_done(port: net.Port) {
  count = 50_000
  var gate = connect(port), watcher = connect(port)
  send_all(edit gate, count, n => "PUBLISH tractor T{n} ok")
  for subscription in ["t tractor ?t ok", "n noise ?x"] {
    expect_ok_after_news(edit watcher, "SUBSCRIBE {subscription}")
  }

  in_order = List.filled_by(count, n => "T{n}").sorted()
  check(in_order[..4].join(" ") == "T0 T1 T10 T100", "they sort by their bytes")
  during_flood(port, "PUBLISH noise 1\nWITHDRAW noise 1\n", () => {
    _ = tasks.all(
      () => {
        var line = watcher.next_line()
        while line.contains("MATCH n ") { line = watcher.next_line() }
        for name in in_order {
          check(line == "UNMATCH t t={name} because withdrawn tractor {name} ok", line)
          line = watcher.next_line()
        }
      },
      () => {
        var visitor = connect(port)
        loop {
          matches = count_first_matches(edit visitor)
          if matches == 0 { break }
          check(matches == count, "it began with {matches}")
        }
      },
      () => {
        var office = connect(port)
        _ = tasks.sleep(500ms)
        expect_ok(edit office, "PURGE ok")
      },
    )
  })
}

fn count_first_matches(edit client: Client) -> Int {
  var line = client.first_line_after("SUBSCRIBE t tractor ?t ok"), count = 0
  while line != "OK" {
    if line.starts_with("MATCH ") { count += 1 } else { check(line.starts_with("UNMATCH "), line) }
    line = client.next_line()
  }

  expect_ok_after_news(edit client, "UNSUBSCRIBE t")
  count
}

fn a_full_broker_is_emptied(port: net.Port, ttl: Str) {
  var gate = connect(port)
  accepted = fill(edit gate, max_facts + 1, n => "PUBLISH tractor T{n} ok{ttl}")
  check(accepted.size <= max_facts, "it's full")
  for line in ["PURGE ok", "PUBLISH hold R2", "SUBSCRIBE t tractor ?t ok"] {
    expect_ok(edit gate, line)
  }
}

// What's left wouldn't hold a list of all the facts.
fn subscriptions_have_the_spare_memory(port: net.Port) {
  var gate = connect(port)
  send_all(edit gate, 50, n => "PUBLISH driver D{n}")
  _ = fill(edit gate, max_facts, n => "PUBLISH tractor T{n} ok ttl=1h")
  var crowd = fill_with_dispatchers(port)

  // They've used up all of it, and any connection may then be reset. So some of them leave.
  crowd.truncate(crowd.size * 2 / 3)
  _ = tasks.sleep(200ms)
  expect_ok(edit gate, "PURGE ok")
  expect_refused(edit gate, "PURGE ok", "no-such-fact")
  check(not crowd.is_empty(), "the dispatchers held memory until now")
}

// The facts are out of order and only differ near their ends, which makes them slow to sort.
fn the_largest_purge(port: net.Port) {
  var gate = connect(port)
  (start, word) = (" {"x".repeat(64)}".repeat(14), "y".repeat(64))
  send_all(edit gate, max_facts, n => {
    "PUBLISH{start} {(n * 7_919 % max_facts).zero_pad(64)} {word} ttl=1h"
  })

  expect_ok(edit gate, "PURGE {word}")
  expect_ok(edit gate, "SUBSCRIBE left _ *")  // None is left.
}

// Its purge makes more announcements than the sockets can hold, and it reads none of them until
// another client has made 200,000 more changes.
fn a_desk_that_falls_behind_gets_no_reply(port: net.Port) {
  var gate = connect(port), desk = connect(port)
  padding = " {"x".repeat(64)}".repeat(10)
  send_all(edit gate, 50_000, n => "PUBLISH tractor T{n} ok{padding}")
  expect_ok_after_news(edit desk, "SUBSCRIBE t tractor ?t ok *")
  check(desk.first_line_after("PURGE ok").starts_with("UNMATCH t t=T0 "), "the purge has happened")

  pass_through(edit gate, 100_000, _ => "noise")
  check(desk.next_reply() == "BYE behind", "it's told in place of its reply")
  expect_ok(edit gate, "SUBSCRIBE t tractor *")  // The purge stands.
}
