// Checks that the built server has room for a hold when it's nearly empty, whatever it held before.
// PROGRAM is its path, and PORT is a free port.
import net
import random { Rng }
import settings
import tasks
import ./harness {
  Client, check, connect, expect_ok, expect_ok_after_news, fill, pass_through, send_all,
  with_server,
}
import ./yard {
  Shape, as_pairs, fill_with_jobs, job_words, large_fact, largest, max_facts, small_fact, variables,
}

const always_room_for = 1_000

fn main() {
  port = settings.port("PORT") else panic("PORT isn't set")
  for memory in ["32M", "64M"] { with_server(port, memory, () => one_fact_is_left(port)) }
  for seed in 0..6 {
    with_server(port, if seed < 5 { "32M" } else { "64M" }, () => there_is_always_room(port, seed))
  }

  for word_count in [1, 16] {
    with_server(port, "32M", () => there_is_room_for_a_job(port, word_count))
  }

  with_server(port, "32M", () => dispatchers_stop_reading(port))
  with_server(port, "256M", () => the_reserve_leaves_room_for_the_most_facts(port))
}

// The facts go in an order that leaves the last of them scattered over all of the memory.
fn one_fact_is_left(port: net.Port) {
  var gate = connect(port)
  small = fill(edit gate, max_facts, n => "PUBLISH {small_fact(n)}").map(small_fact)
  var left = thin_out(edit gate, small, 5)
  left.append(fill(edit gate, max_facts, n => "PUBLISH {large_fact(n)}").map(large_fact))
  while left.size > 1 { left = thin_out(edit gate, left, 5) }

  check(left == ["paperwork T0 cleared"], "only the first fact is left")
  expect_ok(edit gate, "PUBLISH hold R2 x-ray")
}

// The broker is filled with jobs and then with large facts, and some of each stay on. With 999
// facts, it has to take the largest job.
fn there_is_room_for_a_job(port: net.Port, word_count: Size) {
  var gate = connect(port)
  jobs = fill_with_jobs(port, word_count, () => "ttl=1h")
  step = jobs.size * word_count / 400
  leaving = List.filled_by(jobs.size, at => at).filter(at => at % step != 0)
  send_all(edit gate, leaving.size, at => "RELEASE {jobs[leaving[at]]}")

  var left = fill(edit gate, max_facts, n => "PUBLISH {large_fact(n)}").map(large_fact)
  while left.size > 500 { left = thin_out(edit gate, left, 3) }
  count = (jobs.size - leaving.size) * word_count + left.size
  send_all(edit gate, always_room_for - 2 - count, n => "PUBLISH {small_fact(n)}")

  fact = job_words("last", 16)
  for line in [
    "PUBLISH {fact}",
    "SUBSCRIBE s {variables(16)}",
    "TAKE last s {as_pairs(fact)} ttl=1h",
  ] {
    expect_ok_after_news(edit gate, line)
  }
}

// Each dispatcher stops reading while it knows of 900 large facts, which are then withdrawn.
fn dispatchers_stop_reading(port: net.Port) {
  var gate = connect(port), stalled = List<Client>()
  send_all(edit gate, 90, n => "PUBLISH driver {n.zero_pad(64)}")
  for start in 0..27_000 by 900 {
    var dispatch = connect(port)
    for subscription in ["any large *", "{"long".repeat(16)} blink ?n, driver ?d"] {
      expect_ok(edit dispatch, "SUBSCRIBE {subscription}")
    }

    send_all(edit gate, 900, n => "PUBLISH {large_fact(start + n)}")
    expect_ok(edit dispatch, "PING", ["MATCH any"])
    stalled.push(dispatch)

    // These make more announcements than the sockets can hold.
    pass_through(edit gate, 300, _ => "blink {"x".repeat(64)}")
    send_all(edit gate, 900, n => "WITHDRAW {large_fact(start + n)}")
  }

  expect_ok(edit gate, "PUBLISH hold R2 x-ray")
  check(stalled.size == 30, "no dispatcher hung up until now")
}

fn the_reserve_leaves_room_for_the_most_facts(port: net.Port) {
  var gate = connect(port)
  for verb in ["PUBLISH", "WITHDRAW"] {
    send_all(edit gate, max_facts, n => "{verb} {small_fact(n)}")
  }

  jobs = fill_with_jobs(port, 1, () => "")
  check(jobs.size == max_facts - 1, "only the last load's own fact was in the way")
  send_all(edit gate, jobs.size, at => "RELEASE {jobs[at]}")

  send_all(edit gate, max_facts, n => largest.publish_line(0, n))
}

// The broker is filled with facts of several shapes, and thinned out until it's nearly empty. It
// then has to reach 1,000 facts with one shape after another, while some of each shape stay on.
fn there_is_always_room(port: net.Port, seed: Int) {
  var gate = connect(port), rng = random.new(seed), left = List<Text>()
  for round in 0..60 {
    shape = draw_shape(edit rng)
    if round % 30 < 3 {
      left.append(fill_with(edit gate, shape, round, rng.below(4) == 0))
    } else {
      while left.size >= always_room_for { left = thin_out(edit gate, left, 2 + rng.below(5)) }
      count = always_room_for - left.size
      send_all(edit gate, count, n => shape.publish_line(round, n))
      left.append(List.filled_by(count, n => shape.fact(round, n)))
    }

    left = thin_out(edit gate, left, 2 + rng.below(5))
  }
}

// Publishes until the broker is full, and returns the facts that haven't expired.
fn fill_with(edit client: Client, shape: Shape, round: Int, most_expire: Bool) -> List<Text> {
  lasting_step = if most_expire { 50 } else { 1 }
  accepted = fill(edit client, max_facts, n => {
    "PUBLISH {shape.fact(round, n)}{if n % lasting_step == 0 { shape.ttl } else { " ttl=500ms" }}"
  })

  if most_expire { _ = tasks.sleep(500ms) }
  accepted.filter(n => n % lasting_step == 0).map(n => shape.fact(round, n))
}

fn draw_shape(edit rng: Rng) -> Shape {
  ttl = if rng.below(2) == 0 { " ttl=1h" } else { "" }
  Shape { word_count: 1 + rng.below(16), word_size: 8 + rng.below(57), ttl }
}

// Keeps the first fact and each one that's `step` further on, and withdraws the others.
fn thin_out(edit client: Client, facts: [Text], step: Size) -> List<Text> {
  var staying = List<Text>(), leaving = List<Text>()
  for at, fact in facts {
    if at % step == 0 { staying.push(fact) } else { leaving.push(fact) }
  }

  send_all(edit client, leaving.size, at => "WITHDRAW {leaving[at]}")
  staying
}
