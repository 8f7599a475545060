// Runs the built server with too little memory for what its clients ask of it. PROGRAM is its path,
// and PORT and the next two are free ports.
import net
import settings
import tasks
import ./harness {
  Client, check, connect, expect_ok, fill, is_cut_off, pass_through, send_all, with_server,
}
import ./yard { fill_with_dispatchers, fill_with_jobs, large_fact, max_facts, small_fact }

fn main() {
  port = settings.port("PORT") else panic("PORT isn't set")
  _ = tasks.map([(port, 1), (net.Port(port + 1), 16)], ((own_port, word_count)) => {
    with_server(own_port, "32M", () => every_job_can_be_renewed_and_ended(own_port, word_count))
  })

  with_server(port, "32M", () => a_hold_is_renewed(port))
  for (memory, some_stay) in [("32M", false), ("48M", true)] {
    with_server(port, memory, () => loads_come_and_go(port, some_stay))
  }

  _ = tasks.all(
    () => try_expiry(port),
    () => try_publishing(net.Port(port + 1), small_fact),
    () => try_publishing(net.Port(port + 2), large_fact),
  )
}

fn try_expiry(port: net.Port) {
  with_server(port, "32M", () => a_shift_ends(port))
  for (before, after) in [(40_000, 0), (0, max_facts), (20_000, max_facts)] {
    with_server(port, "64M", () => no_expiry_is_missed(port, before, after))
  }
}

fn try_publishing(port: net.Port, fact: fn(Int) -> Text) {
  with_server(port, "32M", () => every_fact_can_be_renewed(port, fact))
  for ending in Ending.all {
    with_server(port, "32M", () => room_comes_back(port, fact, ending))
  }
}

// All the paperwork that the broker has room for runs out at once.
fn a_shift_ends(port: net.Port) {
  var gate = connect(port), dispatch = connect(port)
  end = Clock.monotonic() + 10s  // The publishing is over by then, even on a slow machine.
  watch_paperwork(edit dispatch, end)
  _ = fill(edit gate, max_facts, n => "PUBLISH paperwork T{n} {ttl_until(end)}")

  check(dispatch.next_line() == paperwork_expired, "the dispatcher hears of the expiry")
  expect_ok(edit gate, "SUBSCRIBE left paperwork R2")
}

fn a_hold_is_renewed(port: net.Port) {
  var gate = connect(port), customs = connect(port)
  expect_ok(edit customs, "PUBLISH hold R2 x-ray ttl=1h")
  _ = fill(edit gate, max_facts, n => "PUBLISH {large_fact(n)}")
  expect_ok(edit customs, "PUBLISH hold R2 x-ray ttl=1h")
}

// However full the broker is, each of its facts can be published again, with any lifetime.
fn every_fact_can_be_renewed(port: net.Port, fact: fn(Int) -> Text) {
  var gate = connect(port)
  accepted = fill(edit gate, max_facts, n => "PUBLISH {fact(n)} ttl=1h")
  for ttl in [" ttl=1h", " ttl=1m", " ttl=2h", " ttl=3h", "", " ttl=1h"] {
    send_all(edit gate, accepted.size, at => "PUBLISH {fact(accepted[at])}{ttl}")
  }
}

// The broker is kept full while half of the jobs are released. The others then expire together.
fn every_job_can_be_renewed_and_ended(port: net.Port, word_count: Size) {
  var gate = connect(port)
  end = Clock.monotonic() + 10s
  jobs = fill_with_jobs(port, word_count, () => ttl_until(end - 1s))
  _ = fill(edit gate, max_facts, n => "PUBLISH {small_fact(n)}")
  send_all(edit gate, jobs.size, at => "RENEW {jobs[at]} {ttl_until(end)}")
  for start in [0, 1] {
    send_all(edit gate, jobs.size / 4, at => "RELEASE {jobs[4 * at + start]}")
    _ = fill(edit gate, max_facts, n => "PUBLISH {large_fact(start * max_facts + n)}")
  }

  _ = tasks.sleep(end - Clock.monotonic() + 1s)
  expect_ok(edit gate, "SUBSCRIBE left taken *")  // No job is left.
}

// None of the facts stays, or one in three does, which is about half of what the broker can hold.
fn loads_come_and_go(port: net.Port, some_stay: Bool) {
  var gate = connect(port)
  pass_through(edit gate, 150_000, keep_every: if some_stay { 3 } else { none }, small_fact)
}

type Ending = withdrawn | withdrawn_early | expired

// A full broker has every other fact end. However they do, most of their room can be used again.
fn room_comes_back(port: net.Port, fact: fn(Int) -> Text, ending: Ending) {
  var gate = connect(port)
  end = Clock.monotonic() + 10s  // The broker has to be full before any room is freed.
  accepted = fill(edit gate, max_facts, n => match ending {
    :withdrawn_early => "PUBLISH {fact(n)} ttl=1h"
    :expired if n % 2 == 0 => "PUBLISH {fact(n)} {ttl_until(end)}"
    else => "PUBLISH {fact(n)}"
  })

  leaving = accepted.filter(n => n % 2 == 0)
  if ending is :expired {
    _ = tasks.sleep(end - Clock.monotonic() + 100ms)
  } else {
    send_all(edit gate, leaving.size, at => "WITHDRAW {fact(leaving[at])}")
  }

  send_all(edit gate, leaving.size * 3 / 4, n => "PUBLISH {fact(max_facts + n)}")
}

// However facts and dispatchers share the memory, a dispatcher hears of an expiry or loses its
// connection. The counts are of the facts that come before the dispatchers and after them.
fn no_expiry_is_missed(port: net.Port, before: Size, after: Size) {
  var gate = connect(port), dispatch = connect(port)
  end = Clock.monotonic() + 5s
  watch_paperwork(edit dispatch, end)
  send_all(edit gate, 1_000, n => "PUBLISH driver D{n}")
  send_all(edit gate, before, n => "PUBLISH paperwork T{n} {ttl_until(end)}")
  crowd = fill_with_dispatchers(port)
  _ = is_cut_off(() => {
    _ = fill(edit gate, after, n => "PUBLISH {large_fact(n)} {ttl_until(end)}")
  })

  _ = is_cut_off(() => {
    line = dispatch.next_line()
    check(line == paperwork_expired or line == "BYE behind", line)
  })

  check(crowd.size > 10, "the other dispatchers held memory until now")
}

// ## Helpers

const paperwork_expired = "UNMATCH cleared because expired paperwork R2"

// Subscribes to a fact that expires just after this time.
fn watch_paperwork(edit dispatch: Client, end: MonotonicTime) {
  expect_ok(edit dispatch, "PUBLISH paperwork R2 {ttl_until(end + 50ms)}")
  expect_ok(edit dispatch, "SUBSCRIBE cleared paperwork R2", ["MATCH cleared"])
}

fn ttl_until(end: MonotonicTime) -> Text { "ttl={max(end - Clock.monotonic(), 1ms)}" }
