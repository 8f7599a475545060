// Checks that the built server has room for a hold when it's nearly empty, whatever it held before.
// PROGRAM is its path, and PORT is a free port.
import net
import random { Rng }
import settings
import tasks
import ./harness {
  Client, ask, check, connect, fill, fill_with_jobs, large_fact, load_fact, load_pairs,
  load_pattern, request, send_all, small_fact, with_server,
}

const max_facts = 100_000
const always_room_for = 1_000

fn main() {
  port = settings.port("PORT") else panic("PORT isn't set")
  for memory in ["32M", "64M"] { with_server(port, memory, () => one_fact_is_left(port)) }
  for seed in 0..6 {
    with_server(port, if seed < 5 { "32M" } else { "64M" }, () => there_is_always_room(port, seed))
  }

  for word_count in [1, 16] {
    with_server(port, "32M", () => there_is_room_for_a_job(port, word_count))
  }

  with_server(port, "32M", () => dispatchers_stop_reading(port))
  with_server(port, "256M", () => the_reserve_leaves_room_for_the_most_facts(port))
}

// The facts go in an order that leaves the last of them scattered over all of the memory.
fn one_fact_is_left(port: net.Port) {
  var gate = connect(port)
  small = fill(edit gate, max_facts, n => "PUBLISH {small_fact(n)}").map(small_fact)
  var left = thin_out(edit gate, small, 5)
  left.append(fill(edit gate, max_facts, n => "PUBLISH {large_fact(n)}").map(large_fact))
  while left.size > 1 { left = thin_out(edit gate, left, 5) }

  check(left == ["paperwork T0 cleared"], "only the first fact is left")
  reply = request(edit gate, "PUBLISH hold R2 x-ray")
  check(reply == "OK", reply)
}

// The broker is filled with jobs and then with large facts, and some of each stay on. With 999
// facts, it has to take the largest job.
fn there_is_room_for_a_job(port: net.Port, word_count: Size) {
  var gate = connect(port)
  jobs = fill_with_jobs(port, word_count, () => "ttl=1h")
  step = jobs.size * word_count / 400
  leaving = List.filled_by(jobs.size, at => at).filter(at => at % step != 0)
  send_all(edit gate, leaving.size, at => "RELEASE {jobs[leaving[at]]}")

  var left = fill(edit gate, max_facts, n => "PUBLISH {large_fact(n)}").map(large_fact)
  while left.size > 500 { left = thin_out(edit gate, left, 3) }
  count = (jobs.size - leaving.size) * word_count + left.size
  send_all(edit gate, always_room_for - 2 - count, n => "PUBLISH {small_fact(n)}")

  fact = load_fact("last", 16)
  for line in [
    "PUBLISH {fact}",
    "SUBSCRIBE s {load_pattern(16)}",
    "TAKE last s {load_pairs(fact)} ttl=1h",
  ] {
    reply = ask(edit gate, line)
    check(reply == "OK", reply)
  }
}

// Each dispatcher stops reading while it knows of 900 large facts, which are then withdrawn.
fn dispatchers_stop_reading(port: net.Port) {
  var gate = connect(port), stalled = List<Client>()
  send_all(edit gate, 90, n => "PUBLISH driver {n.zero_pad(64)}")
  for start in 0..27_000 by 900 {
    var dispatch = connect(port)
    for subscription in ["any large *", "{"long".repeat(16)} blink ?n, driver ?d"] {
      check(request(edit dispatch, "SUBSCRIBE {subscription}") == "OK", "it subscribes")
    }

    send_all(edit gate, 900, n => "PUBLISH {large_fact(start + n)}")
    dispatch.send("PING\n")
    check(dispatch.next_line() == "MATCH any" and dispatch.next_line() == "OK", "it knows of them")
    stalled.push(dispatch)

    // These make more announcements than the sockets can hold.
    send_all(
      edit gate,
      600,
      n => "{if n % 2 == 0 { "PUBLISH" } else { "WITHDRAW" }} blink {"x".repeat(64)}",
    )
    send_all(edit gate, 900, n => "WITHDRAW {large_fact(start + n)}")
  }

  check(request(edit gate, "PUBLISH hold R2 x-ray") == "OK", "there's room for a hold")
  check(stalled.size == 30, "no dispatcher hung up until now")
}

fn the_reserve_leaves_room_for_the_most_facts(port: net.Port) {
  var gate = connect(port)
  for verb in ["PUBLISH", "WITHDRAW"] {
    send_all(edit gate, max_facts, n => "{verb} {small_fact(n)}")
  }

  jobs = fill_with_jobs(port, 1, () => "")
  check(jobs.size == max_facts - 1, "only the last load's own fact was in the way")
  send_all(edit gate, jobs.size, at => "RELEASE {jobs[at]}")

  send_all(edit gate, max_facts, n => "PUBLISH{" {n.zero_pad(64)}".repeat(16)} ttl=1h")
}

// The broker is filled with facts of several shapes, and thinned out until it's nearly empty. It
// then has to reach 1,000 facts with one shape after another, while some of each shape stay on.
fn there_is_always_room(port: net.Port, seed: Int) {
  var gate = connect(port), rng = random.new(seed), left = List<Text>()
  for round in 0..60 {
    shape = Shape.draw(edit rng, round)
    if round % 30 < 3 {
      left.append(flood(edit gate, shape, rng.below(4) == 0))
    } else {
      while left.size >= always_room_for { left = thin_out(edit gate, left, 2 + rng.below(5)) }
      count = always_room_for - left.size
      send_all(edit gate, count, n => "PUBLISH {shape.fact(n)}{shape.ttl}")
      left.append(List.filled_by(count, n => shape.fact(n)))
    }

    left = thin_out(edit gate, left, 2 + rng.below(5))
  }
}

// Publishes until the broker is full, and returns the facts that haven't expired.
fn flood(edit client: Client, shape: Shape, most_expire: Bool) -> List<Text> {
  lasting_step = if most_expire { 50 } else { 1 }
  taken = fill(edit client, max_facts, n => {
    "PUBLISH {shape.fact(n)}{if n % lasting_step == 0 { shape.ttl } else { " ttl=500ms" }}"
  })

  if most_expire { _ = tasks.sleep(500ms) }
  taken.filter(n => n % lasting_step == 0).map(n => shape.fact(n))
}

// The facts of one round, which all take the same room.
type Shape { round: Int, word_count: Size, word_size: Size, ttl: Text }

fn Shape.draw(edit rng: Rng, round: Int) -> Shape {
  ttl = if rng.below(2) == 0 { " ttl=1h" } else { "" }
  Shape { round, word_count: 1 + rng.below(16), word_size: 8 + rng.below(57), ttl }
}

fn Shape.fact(self, n: Int) -> Text {
  List.filled(@word_count, (@round * max_facts + n).zero_pad(@word_size)).join(" ")
}

// Keeps the first fact and each one that's `step` further on, and withdraws the others.
fn thin_out(edit client: Client, facts: [Text], step: Size) -> List<Text> {
  var staying = List<Text>(), leaving = List<Text>()
  for at, fact in facts {
    if at % step == 0 { staying.push(fact) } else { leaving.push(fact) }
  }

  send_all(edit client, leaving.size, at => "WITHDRAW {leaving[at]}")
  staying
}
