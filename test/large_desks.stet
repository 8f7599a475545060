// Checks that a desk with a large subscription stays connected to the built server, for as long as
// it's up to date and fits in the memory. PROGRAM is its path, and PORT is a free port.
import net
import random { Rng }
import settings
import tasks
import ./harness {
  Client, check, connect, expect_ok, expect_ok_after_news, pass_through, send_all, with_server,
}
import ./yard { free_load_patterns, large_fact, publish_loads, subscribe_to_holds }

fn main() {
  port = settings.port("PORT") else panic("PORT isn't set")
  with_server(port, "32M", () => a_desk_makes_each_request(port))
  with_server(port, "32M", () => a_desk_listens_while_holds_expire(port))
  with_server(port, "256M", () => desks_take_turns(port, 24_000, 1))
  with_server(port, "256M", () => desks_take_turns(port, 10_000, 3))
  with_server(port, "64M", () => large_facts_come_and_go(port))
  for seed in 0..8 {
    (memory, most_loads) = if seed < 6 { ("32M", 3_500) } else { ("64M", 7_000) }
    with_server(port, memory, () => desks_do_anything(port, seed, most_loads))
  }
}

fn a_desk_makes_each_request(port: net.Port) {
  var gate = connect(port)
  publish_loads(edit gate, 3_000)
  var desk = watch_loads(port)
  expect_ok(edit desk, "TAKE J1 {load(1)} ttl=10m", [taken_line(1)])
  for line in ["RENEW J1 ttl=1h", "PURGE R1", "RELEASE J1"] { expect_ok(edit desk, line) }
  expect_ok(edit desk, "PUBLISH hold R2", ["UNMATCH {load(2)} because published hold R2"])
  expect_ok(edit desk, "WITHDRAW hold R2", ["MATCH {load(2)}"])
}

fn a_desk_listens_while_holds_expire(port: net.Port) {
  var gate = connect(port)
  publish_loads(edit gate, 3_000)
  var desk = watch_loads(port)
  send_all(edit gate, 1_000, n => "PUBLISH hold R{n} ttl={100 + n}ms")
  lines = List.filled_by(2_000, _ => desk.next_line())
  for kind in ["UNMATCH ", "MATCH "] {
    check(lines.count(line => line.starts_with(kind)) == 1_000, "it hears of each hold")
  }

  expect_ok(edit desk, "PING")
}

fn desks_take_turns(port: net.Port, loads: Size, count: Size) {
  var gate = connect(port)
  publish_loads(edit gate, loads)
  var desks = List.filled_by(count, _ => watch_loads(port))
  for n in 0..300 {
    since_last_turn = List.filled_by(min(n + 1, count), back => taken_line(n - back)).reversed()
    expect_ok(edit desks[n % count], "TAKE J{n} {load(n)}", since_last_turn.map(line => line[..]))
  }
}

// The facts that stay and the subscription take under half of the memory. Desks that have
// unsubscribed or left don't need the history either.
fn large_facts_come_and_go(port: net.Port) {
  var gate = connect(port)
  for line in [subscribe_to_holds, "UNSUBSCRIBE held"] { expect_ok(edit gate, line) }
  _ = watch_loads(port)
  publish_loads(edit gate, 6_000)
  pass_through(edit gate, 20_000, large_fact)
  var desk = watch_loads(port)
  pass_through(edit gate, 20_000, large_fact)
  for n in 0..300 { expect_ok(edit desk, "TAKE J{n} {load(n)}", [taken_line(n)]) }
}

// The desks and the facts take between a half and two thirds of the memory, whatever else has come
// and gone. The desks all act at once, each on its own loads, and each request gets the reply that
// it would with no limit.
fn desks_do_anything(port: net.Port, seed: Int, most_loads: Size) {
  var rng = random.new(seed), gate = connect(port)
  count = 1 + rng.below(2)
  loads = most_loads * (85 + rng.below(16)) / 100 / count
  publish_loads(edit gate, loads)
  any_traffic(edit gate, edit rng)
  var desks = List.filled_by(count, _ => watch_loads(port))
  any_traffic(edit gate, edit rng)
  tasks.each(edit desks, (number, desk) => {
    var own_rng = random.new(10 * seed + number)
    for step in 0..100 {
      for (line, reply) in errand(own_rng.below(8), step * count + number) {
        check(desk.reply_to(line).starts_with(reply), line)
      }

      _ = tasks.sleep(1ms * own_rng.below(3))
    }
  })
}

// Facts of some size come and go, or none do.
fn any_traffic(edit gate: Client, edit rng: Rng) {
  word_count = 1 + rng.below(15)
  pass_through(
    edit gate,
    10_000 * rng.below(3),
    n => "note{" {n.zero_pad(64)}".repeat(word_count)}",
  )
}

// Some requests about one load, each with the start of its reply.
fn errand(kind: Int, n: Int) -> List<(Text, Text)> {
  match kind {
    0 => [("TAKE J{n} {load(n)} ttl=1m", "OK"), ("RENEW J{n} ttl=1h", "OK"), ("RELEASE J{n}", "OK")]
    1 => [("TAKE J{n} ready trailer=R{n} ttl=2ms", "OK")]
    2 => [("TAKE J{n} {load(n)}", "OK"), ("TAKE K{n} {load(n)}", "ERR already-taken D{n} J{n}")]
    3 => [("PUBLISH hold R{n}", "OK"), ("TAKE J{n} {load(n)}", "ERR no-match ")]
    4 => [("PUBLISH {large_fact(n)} ttl=2ms", "OK"), ("PUBLISH hold R{n} ttl=3ms", "OK")]
    5 => [("WITHDRAW tractor T{n} ok", "OK"), ("WITHDRAW tractor T{n} ok", "ERR no-such-fact ")]
    6 => [("PURGE R{n}", "OK"), ("PING", "OK")]
    else => [(subscribe_to_holds, "OK"), ("UNSUBSCRIBE held", "OK")]
  }
}

// ## Helpers

fn watch_loads(port: net.Port) -> Client {
  var desk = connect(port)
  expect_ok_after_news(edit desk, "SUBSCRIBE ready {free_load_patterns}")
  desk
}

fn load(n: Int) -> Text { "ready driver=D{n} tractor=T{n} trailer=R{n}" }

fn taken_line(n: Int) -> Text { "UNMATCH {load(n)} because published taken D{n} J{n}" }
