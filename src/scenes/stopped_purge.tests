// A purge whose connection is stopped partway.
import shared_state
import tasks
import server/scenarios { wait, write_bytes }
import ../broker { Shared }
import ../main { serve_beside }
import ./clients { expect_refused, publish, receive, send }

with scenarios

// After a minute, a purge of R2 gets no further than its first fact. There's no timer to finish it.
fn main_with_stopped_purge() -> u8 {
  with Shared = broker.new() {
    serve_beside(() => {
      _ = tasks.sleep(1m)
      shared_state.change(Shared, (state, _) => state.start_purge("R2", 1)) catch _ {
        panic("R2 has facts")
      }
    })
  }
}

// "desk" hasn't been woken yet, and `at R1 gate` is overdue.
fn with_stopped_purge(scenario: fn()) {
  scenarios.run(main_with_stopped_purge, () => {
    publish("gate", ["at R1 gate ttl=70s", "at R2 a", "at R2 b", "at R2 c"])
    expect send("desk", "SUBSCRIBE s at ?r ?place").lines().size == 5
    wait(80s)
    expect receive("desk") == ""
    scenario()
  })
}

const purged_and_expired = """
  UNMATCH s place=a r=R2 because withdrawn at R2 a
  UNMATCH s place=b r=R2 because withdrawn at R2 b
  UNMATCH s place=c r=R2 because withdrawn at R2 c
  UNMATCH s place=gate r=R1 because expired at R1 gate
  """

fn expect_heard(request: Str, lines: Str) {
  expect send("desk", request) == "{purged_and_expired}\n{lines}"
}

test "the next request finishes a stopped purge, before any other change" {
  with_stopped_purge(() => {
    match each(0..4) {
      0 => expect send("other", "SUBSCRIBE left at ?r *") == "OK"
      1 => expect_refused("other", "no-such-fact", [each("WITHDRAW at R2 c", "PURGE R2")])
      2 => return expect_heard("PUBLISH at R2 c", "MATCH s place=c r=R2\nOK")
      else => return expect_heard("TAKE J1 s r=R2", "ERR no-match no current match has those words")
    }

    expect receive("desk") == purged_and_expired
  })
}

test "a dispatcher that hears the start of a stopped purge hears the rest, with nobody sending" {
  scenarios.run(main_with_stopped_purge, () => {
    publish("gate", ["at R2 a", "at R2 b"])
    expect send("desk", "SUBSCRIBE s at ?r ?place").lines().size == 3
    wait(1m)
    broker.news_arrived.wake_all()  // As the purge's own first change does.
    expect receive("desk").lines() == purged_and_expired.lines()[..2]
  })
}

test "a request that's waiting when a purge is stopped is answered after all of it" {
  scenarios.run(main_with_stopped_purge, () => {
    _ = send("gate", List.filled_by(1_300, n => "PUBLISH at R2 {n.zero_pad(64)}").join("\n"))
    wait(30s)
    _ = write_bytes("desk", "SUBSCRIBE s at R2 ?place\n", 0s)
    wait(35s)
    lines = receive("desk").lines()
    expect lines.size == 2_601 and lines.last() == "OK"
  })
}
