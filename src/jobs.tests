import random
import ./board { no_deadline }
import ./helpers { fact, story }

test "a job's facts come and go together, and its name and words are then free" {
  var state = JobBoard()
  state.start("J1", ["R2", "ana"], no_deadline)
  expect state.start("J1", ["R2"], no_deadline) fails :job_in_use
  expect state.start("J2", ["R1", "R2", "ana"], no_deadline) fails :already_taken("R2", "J1")
  state.release("J1")
  expect state.release("J1") fails :no_such_job
  state.start("J1", ["ana"], no_deadline)

  expect story(state.board.history) == [
    "published taken R2 J1",
    "published taken ana J1",
    "withdrawn taken R2 J1",
    "withdrawn taken ana J1",
    "published taken ana J1",
  ]
}

test "a renewal moves the deadline of every fact, and never forward" {
  start = Clock.monotonic()
  var state = JobBoard()
  state.start("J1", ["R2", "ana"], start + 2s)
  state.start("J2", ["R3"], no_deadline)
  for job in ["J1", "J2"] {
    for lifetime in [4s, 1s] { state.renew(job, start + lifetime) }
  }

  expect state.expire(start + 3999ms) and story(state.board.history).size == 3
  expect state.expire(start + 4s)
  expect story(state.board.history)[3..] == ["expired taken R2 J1", "expired taken ana J1"]
  expect state.renew("J1", start + 1h) fails :no_such_job
  state.start("J1", ["R2", "ana"], no_deadline)
}

// Each round of expiry stops after 250 facts, which is partway through every one of these jobs.
test "jobs that expire at the same moment leave nothing behind" {
  deadline = Clock.monotonic() + 1s
  var state = JobBoard()
  for n in 0..200 { state.start("J{n}", ["R{n}", "T{n}", "d{n}"], deadline) }
  state.publish(fact("photo R1 J1"), deadline)

  expect not state.expire(deadline)
  while not state.expire(deadline) {}
  expect state.board.fact_count() == 0
  for n in 0..200 { state.check_free("J{n}", ["R{n}", "T{n}", "d{n}"]) }
}

test "a purge of any size goes in order, in batches of any size, and spares the other facts" {
  (count, batch_size) = (each(1, 250, 251, 600), each(7, 250, 251, 1_000))
  deadline = Clock.monotonic() + 1s
  var state = JobBoard(), going = List.filled_by(count, n => "tractor T{n} ok")
  var rng = random.new(count)
  rng.shuffle(edit going)
  for text in going {
    for published in [text, "{text}ay"] { state.publish(fact(published), deadline) }
  }

  state.start("J1", ["T0", "ok"], no_deadline)
  start = state.board.history.end
  state.start_purge("ok", batch_size)
  expect state.board.history.end - start == min(count, min(batch_size, 250))
  while state.is_purging() { state.continue_purge(batch_size) }
  expect story(state.board.history)[start..] == going.sorted().map(text => "withdrawn {text}")

  while not state.expire(deadline) {}
  expect story(state.board.history)[start + count..]
    == going.sorted().map(text => "expired {text}ay")
  expect state.board.fact_count() == 2
}
