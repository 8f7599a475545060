// Requests that meet an expiry, because the timer is late or has failed.
import shared_state { Visitor }
import sim
import server/scenarios { checkpoint, wait, write_bytes }
import ../broker { Shared }
import ../helpers
import ../jobs { JobBoard }
import ../main { serve_beside }
import ./clients {
  expect_refused, load_words, publish, publish_yard, ready_match, receive, send, subscribe_ready,
  without_explanation,
}

with scenarios

// The broker with a timer that's as late as it can be: only a request can expire a fact.
fn main_without_timer() -> u8 {
  with Shared = broker.new() {
    serve_beside(() => {})
  }
}

// The broker with its real timer, which fails at every attempt to expire `slot A ttl=10s`. So that
// only the timer fails, it has that fact on a board of its own.
fn main_with_failing_timer() -> u8 {
  var own = JobBoard()
  deadline = Clock.monotonic() + 10s
  own.publish(helpers.fact("slot A"), deadline) catch _ { panic("it has room") }
  with Shared = broker.new() {
    serve_beside(() => {
      with Shared = shared_state.new(own, stop_any_expiry) { broker.keep_expiring_facts() }
    })
  }
}

fn stop_any_expiry(edit state: JobBoard, edit visitor: Visitor) {
  if state.board.history.end > 1 { panic("there's no memory for this change") }
  state.visit_tables(edit visitor)
}

// Starts where `slot A` is overdue, and "dispatch" hasn't been told yet.
fn with_overdue_slot(scenario: fn()) {
  scenarios.run(main_without_timer, () => {
    publish("gate", ["slot A ttl=10s", "slot B ttl=1h"])
    expect send("dispatch", "SUBSCRIBE free slot ?s") == "MATCH free s=A\nMATCH free s=B\nOK"
    wait(20s)
    expect receive("dispatch") == ""
    scenario()
  })
}

const slot_expired = "UNMATCH free s=A because expired slot A"

// Starts where "desk" has sent a TAKE, which is stuck behind more expiries than its socket holds.
// `meanwhile` runs, and the desk then reads on. Returns its reply and the lines about its load.
fn take_while_stuck(meanwhile: fn()) -> List<Text> {
  var heard = List<Text>()
  scenarios.run(main_without_timer, () => {
    publish("gate", ["paperwork R2 ttl=1m", "at R2 north"])
    _ = send("gate", List.filled_by(1_000, n => "PUBLISH slot {n.zero_pad(64)} ttl=10s").join("\n"))
    _ = send(
      "desk",
      "SUBSCRIBE slots slot ?n\nSUBSCRIBE ready paperwork ?r, at ?r ?yard, not hold ?r",
    )
    wait(20s)
    _ = write_bytes("desk", "TAKE J1 ready r=R2\n", 0s)
    wait(1s)
    meanwhile()
    lines = receive("desk").lines().filter(line => not line.starts_with("UNMATCH slots "))
    heard = lines.map(line => without_explanation(line))
  })

  heard
}

const left_north = "UNMATCH ready r=R2 yard=north because"

test "while the timer is late, a reply still comes after the expiry" {
  with_overdue_slot(() => { expect send("dispatch", "PING") == "{slot_expired}\nOK" })
}

test "when the timer gives up and wakes a dispatcher, its own connection expires the fact" {
  with_overdue_slot(() => {
    broker.news_arrived.wake_all()
    expect receive("dispatch") == slot_expired
  })
}

test "when every attempt of the timer fails, a silent dispatcher still hears of the expiry" {
  sim.allow_panics(10)
  scenarios.run(main_with_failing_timer, () => {
    since = checkpoint()
    publish("gate", ["slot A ttl=10s"])
    expect send("dispatch", "SUBSCRIBE free slot ?s") == "MATCH free s=A\nOK"
    wait(8s)
    expect receive("dispatch") == ""
    wait(3s)
    expect receive("dispatch") == slot_expired
    expect since.log_lines().count(line => line.contains("couldn't expire facts")) > 1
  })
}

test "while the timer is late, an overdue fact can't be withdrawn" {
  with_overdue_slot(() => {
    expect send("gate", "WITHDRAW slot A").starts_with("ERR no-such-fact ")
    expect receive("dispatch") == slot_expired
  })
}

test "while the timer is late, an overdue fact can't be purged" {
  with_overdue_slot(() => {
    expect_refused("gate", "no-such-fact", ["PURGE A"])
    expect receive("dispatch") == slot_expired
  })
}

test "while the timer is late, publishing an overdue fact is a new arrival and not a renewal" {
  with_overdue_slot(() => {
    publish("gate", [each("slot A", "slot A ttl=10s")])
    expect receive("dispatch") == "{slot_expired}\nMATCH free s=A"
  })
}

test "while the timer is late, a new dispatcher isn't told of an overdue fact" {
  with_overdue_slot(() => {
    expect send("other", "SUBSCRIBE free slot ?s") == "MATCH free s=B\nOK"
    expect receive("dispatch") == slot_expired
  })
}

test "while the timer is late, a new dispatcher isn't told of any of 600 overdue facts" {
  scenarios.run(main_without_timer, () => {
    publishing = List.filled_by(600, n => "PUBLISH slot {n} ttl=10s").join("\n")
    expect send("gate", publishing).lines() == List.filled(600, "OK")
    wait(20s)
    expect send("dispatch", "SUBSCRIBE free slot ?s") == "OK"
  })
}

test "while the timer is late, a load with an overdue fact can't be taken" {
  with_overdue_slot(() => {
    expect send("dispatch", "TAKE J1 free s=A").starts_with("{slot_expired}\nERR no-match ")
  })
}

test "while the timer is late, an overdue job is gone" {
  scenarios.run(main_without_timer, () => {
    publish_yard()
    expect send("a", "{subscribe_ready}\nTAKE J1 ready {load_words} ttl=10s")
      == "MATCH {ready_match}\nOK\nOK"
    wait(20s)
    if each(false, true) {
      expect_refused("a", "no-such-job", [each("RENEW J1 ttl=1h", "RELEASE J1")])
    }

    expect send("a", "TAKE J1 ready {load_words}") == "OK"
  })
}

test "a hold that the desk's subscription hasn't seen yet stops a TAKE" {
  expect take_while_stuck(() => publish("customs", ["hold R2"]))
    == ["{left_north} published hold R2", "ERR no-match"]
}

test "paperwork that runs out while a TAKE waits for its turn stops it" {
  expect take_while_stuck(() => wait(45s)) == ["{left_north} expired paperwork R2", "ERR no-match"]
}

test "a TAKE succeeds by a match that the desk's subscription hasn't seen yet" {
  expect take_while_stuck(() => {
    _ = send("gate", "WITHDRAW at R2 north\nPUBLISH at R2 south")
  }) == ["{left_north} withdrawn at R2 north", "MATCH ready r=R2 yard=south", "OK"]
}

// The expiry lands after the connection's last catch-up, and before its SUBSCRIBE's snapshot.
test "older subscriptions hear a change that's just before a SUBSCRIBE, and the new one doesn't" {
  scenarios.run(main_without_timer, () => {
    publish("gate", ["slot A", "hold A ttl=10s"])
    expect send("dispatch", "SUBSCRIBE held hold ?s") == "MATCH held s=A\nOK"
    wait(20s)
    expect send("dispatch", "SUBSCRIBE free slot ?s, not hold ?s").lines()
      == ["UNMATCH held s=A because expired hold A", "MATCH free s=A", "OK"]
  })
}

test "UNSUBSCRIBE is answered after the announcements for earlier changes" {
  with_overdue_slot(() => {
    expect send("dispatch", "UNSUBSCRIBE free") == "{slot_expired}\nOK"
  })
}
