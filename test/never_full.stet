// Checks how many facts the built server holds if it has never been full, whatever came and went
// before. PROGRAM is its path, and PORT is a free port.
import net
import random { Rng }
import settings
import tasks
import ./harness {
  Client, check, connect, expect_ok, expect_refused, pass_through, send_all, with_server,
}
import ./yard { Shape, large_fact, largest, max_facts, start_jobs, subscribe_to_blinks, variables }

// What README.md says that a broker holds, of small facts and of any at all.
table Capacity | memory: Str | small: Size | any_size: Size | runs: Size {
  least        | "32M"       | 45_000      | 7_500          | 6
  middling     | "64M"       | 100_000     | 20_000         | 2
  ample        | "256M"      | 100_000     | 100_000        | 2
}

fn main() {
  port = settings.port("PORT") else panic("PORT isn't set")
  with_server(port, "256M", () => a_tenth_of_the_notes_stay(port))
  with_server(port, "32M", () => a_few_sightings_stay(port))
  with_server(port, "64M", () => a_fresh_broker_holds_more(port))
  _ = tasks.map(Capacity.all, capacity => {
    own_port = net.Port(Int(port) + Int(capacity))
    for seed in 0..capacity.runs {
      with_server(
        own_port,
        capacity.memory,
        () => anything_comes_and_goes(own_port, capacity, seed),
      )
    }
  })
}

fn a_tenth_of_the_notes_stay(port: net.Port) {
  var gate = connect(port)
  pass_through(edit gate, 200_000, keep_every: 10, n => "note{" {n.zero_pad(40)}".repeat(15)}")
  send_all(edit gate, max_facts - 20_001, n => "PUBLISH {large_fact(n)}")
  expect_ok(edit gate, "PUBLISH hold R2 x-ray")
  expect_refused(edit gate, "PUBLISH hold R3", "too-many-facts")
}

// A fresh broker holds over 30,000 of the same facts.
fn a_few_sightings_stay(port: net.Port) {
  var gate = connect(port)
  pass_through(edit gate, 100_000, keep_every: 50, n => "seen R{n} gate")
  send_all(edit gate, 28_000, n => "PUBLISH manifest R{n}{" {n.zero_pad(36)}".repeat(3)}")
}

fn a_fresh_broker_holds_more(port: net.Port) {
  var gate = connect(port)
  send_all(edit gate, 22_000, n => largest.publish_line(0, n))
}

// Each round takes the broker to what README.md says it holds, with one kind of fact, and a few of
// them stay on. In every other run, a desk that has stopped reading keeps the history long.
fn anything_comes_and_goes(port: net.Port, capacity: Capacity, seed: Int) {
  var rng = random.new(seed), gate = connect(port), stalled = connect(port)
  if seed % 2 == 1 { stall(edit stalled, edit gate) }

  var share_left = 1.0
  for round in 0..4 {
    kind = Kind.draw(edit rng)
    room = if kind.is_small() { capacity.small } else { capacity.any_size }
    count = share_of(room, share_left)
    step = 10 + rng.below(40)
    staying = match kind {
      :facts(shape) => leave_some_facts(edit gate, shape, round, count, step)
      :jobs(word_count) => leave_some_jobs(port, word_count, round, count - 1, step)
    }

    share_left -= F64(staying) / F64(room)
  }

  count = share_of(capacity.any_size, share_left) - 1
  send_all(edit gate, count, n => largest.publish_line(4, n))
  expect_ok(edit gate, "PUBLISH hold R2 x-ray")
}

type Kind = facts(Shape) | jobs(word_count: Size)

fn Kind.draw(edit rng: Rng) -> Kind {
  ttl = if rng.below(2) == 0 { " ttl=1h" } else { "" }
  match rng.below(5) {
    0 => :jobs(1 + rng.below(15))
    1 => :facts(Shape { word_count: 1 + rng.below(4), word_size: 6 + rng.below(9), ttl })
    else => :facts(Shape { word_count: 8 + rng.below(9), word_size: 16 + rng.below(49), ttl })
  }
}

fn Kind.is_small(self) -> Bool { self is :facts(shape) and shape.fact(0, 0).size <= 62 }

// These two return how many facts stay.
fn leave_some_facts(edit gate: Client, shape: Shape, round: Int, count: Size, step: Size) -> Size {
  send_all(edit gate, count, n => shape.publish_line(round, n))
  leaving = List.filled_by(count, n => n).filter(n => n % step != 0)
  send_all(edit gate, leaving.size, at => "WITHDRAW {shape.fact(round, leaving[at])}")
  count - leaving.size
}

fn leave_some_jobs(port: net.Port, word_count: Size, round: Int, room: Size, step: Size) -> Size {
  var desk = connect(port)
  expect_ok(edit desk, "SUBSCRIBE s load{round} {variables(word_count)}")
  jobs = List.filled_by(room / word_count, n => "J{round}-{n}")
  for batch in jobs.chunks(50) {
    replies = start_jobs(edit desk, batch, "load{round} ", word_count, () => "ttl=1h")
    check(replies.flatten().all(reply => reply == "OK"), "there's room for a job")
  }

  leaving = List.filled_by(jobs.size, n => n).filter(n => n % step != 0)
  send_all(edit desk, leaving.size, at => "RELEASE {jobs[leaving[at]]}")
  (jobs.size - leaving.size) * word_count
}

fn share_of(room: Size, share: F64) -> Size { (F64(room) * share).to_int_clamped(0, room) }

// The desk is left with more announcements than the sockets can hold.
fn stall(edit desk: Client, edit gate: Client) {
  _ = subscribe_to_blinks(edit desk)
  pass_through(edit gate, 100_000, _ => "blink 1")
}
