// Checks that a subscription which keeps next to nothing costs nobody anything, however many facts
// the built server has when it's made. PROGRAM is its path, and PORT is a free port.
import net
import random { Rng }
import settings
import tasks
import ./harness {
  Client, check, connect, expect_line, expect_ok, expect_ok_after_news, pass_through, send_all,
  with_server,
}
import ./yard { large_fact, publish_loads, subscribe_to_blinks, subscribe_to_holds }

fn main() {
  port = settings.port("PORT") else panic("PORT isn't set")
  with_server(port, "32M", () => desks_subscribe_in_turn(port, 5_000, 10, 0s))
  with_server(port, "32M", () => desks_subscribe_in_turn(port, 10_000, 1, 0s))
  with_server(port, "64M", () => desks_subscribe_in_turn(port, 24_000, 10, 100ms))
  with_server(port, "256M", () => desks_subscribe_at_once(port))
  with_server(port, "32M", () => another_desk_is_behind(port))
  with_server(port, "32M", () => a_crowd_follows_a_purge(port))
  for seed in 0..12 {
    (memory, room) = if seed % 2 == 0 { ("32M", 7_500) } else { ("64M", 22_000) }
    with_server(port, memory, () => any_small_subscriptions(port, seed, room))
  }
}

fn desks_subscribe_in_turn(port: net.Port, loads: Size, count: Size, pause: Duration) {
  var gate = connect(port)
  publish_loads(edit gate, loads)
  var desks = List.filled_by(count, _ => {
    _ = tasks.sleep(pause)
    watch_holds(port)
  })

  all_hear_of_a_hold(edit gate, edit desks)
}

fn desks_subscribe_at_once(port: net.Port) {
  var gate = connect(port)
  send_all(edit gate, 99_000, n => "PUBLISH {large_fact(n)}")
  var desks = tasks.map_index(10, _ => watch_holds(port))
  all_hear_of_a_hold(edit gate, edit desks)
}

// The first desk has more announcements waiting than the sockets can hold.
fn another_desk_is_behind(port: net.Port) {
  var gate = connect(port), slow = connect(port)
  names = subscribe_to_blinks(edit slow)
  publish_loads(edit gate, 5_000)
  expect_ok(edit slow, "PING")
  pass_through(edit gate, 2_500, _ => "blink 1")

  var desks = List.filled_by(6, _ => watch_holds(port))
  expect_ok(edit gate, "WITHDRAW tractor T1 ok")
  slow.send("PING\n")
  for _ in 0..2_500 {
    for name in names { expect_line(edit slow, "MATCH {name} n=1") }
    for name in names {
      expect_line(edit slow, "UNMATCH {name} n=1 because withdrawn blink 1")
    }
  }

  expect_line(edit slow, "OK")
  all_hear_of_a_hold(edit gate, edit desks)
}

// The broker is under half full, and the purge puts each desk 5,000 changes behind.
fn a_crowd_follows_a_purge(port: net.Port) {
  var gate = connect(port)
  publish_loads(edit gate, 5_000)
  var desks = List.filled_by(400, _ => watch_holds(port))
  expect_ok(edit gate, "PURGE ok")
  all_hear_of_a_hold(edit gate, edit desks)
}

// The broker has up to nine tenths of the facts that README.md says it holds, where `room` is that
// number for the largest. Desks then subscribe in any way that few of the facts fit.
fn any_small_subscriptions(port: net.Port, seed: Int, room: Size) {
  var rng = random.new(seed), gate = connect(port), slow = connect(port)
  names = subscribe_to_blinks(edit slow)

  percent = 30 + rng.below(61)
  share = room * percent / 100
  large_count = share * rng.below(3) / 2
  publish_loads(edit gate, share - large_count)
  send_all(edit gate, large_count, n => "PUBLISH {large_fact(n)}")
  expect_ok(edit slow, "PING")

  // On a fuller broker memory may be short, and a desk may then only fall 1,000 changes behind.
  blinks = if percent <= 50 { 2_000 } else { 400 }
  pass_through(edit gate, blinks, _ => "blink {"x".repeat(64)}")

  queries = List.filled_by(1 + rng.below(20), _ => narrow_query(edit rng))
  var desks = tasks.map(queries, max_tasks: 1 + rng.below(20), query => {
    var desk = connect(port)
    expect_ok_after_news(edit desk, "SUBSCRIBE s {query}")
    desk
  })

  expect_ok(edit gate, "PUBLISH hold R2")
  for edit desk in desks { expect_ok_after_news(edit desk, "PING") }

  slow.send("PING\n")
  for _ in 0..2 * blinks * names.size { check(slow.next_line().contains("MATCH "), "it hears all") }
  expect_line(edit slow, "OK")
}

// Most of these patterns come close to fitting thousands of facts.
const narrow_patterns: List<Text> = [
  "hold ?r *",
  "driver D1 ?t",
  "driver ?same ?same",
  "paperwork ?r refused",
  "hitched ?t",
  "tractor _ ok _ *",
  "?kind R2 *",
  "_ _ _ _",
  "large _ 0 *",
]

fn narrow_query(edit rng: Rng) -> Text {
  patterns = List.filled_by(1 + rng.below(3), _ => narrow_patterns[rng.below(narrow_patterns.size)])
  "{patterns.join(", ")}{if rng.below(2) == 0 { ", not paperwork _ lost" } else { "" }}"
}

// ## Helpers

fn watch_holds(port: net.Port) -> Client {
  var desk = connect(port)
  expect_ok(edit desk, subscribe_to_holds)
  desk
}

fn all_hear_of_a_hold(edit gate: Client, edit desks: [Client]) {
  expect_ok(edit gate, "PUBLISH hold R2")
  for edit desk in desks { expect_line(edit desk, "MATCH held r=R2") }
}
