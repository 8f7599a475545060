// Runs the built server with too little memory for what its clients ask of it. PROGRAM is its path,
// and PORT is a free port.
import net
import settings
import ./harness { Client, check, connect, request, send_all, with_server }

fn main() {
  port = settings.port("PORT") else panic("PORT isn't set")
  with_server(port, "32M", () => a_shift_ends(port))
}

// All the paperwork that the broker has room for runs out at once.
fn a_shift_ends(port: net.Port) {
  var gate = connect(port), dispatch = connect(port)
  end = Clock.monotonic() + 5s
  watch_paperwork(edit dispatch, end)
  _ = fill(edit gate, n => "PUBLISH paperwork T{n} {ttl_until(end)}")

  check(dispatch.next_line() == paperwork_expired, "the dispatcher hears of the expiry")
  check(request(edit gate, "SUBSCRIBE left paperwork R2") == "OK", "requests still work")
}

// ## Helpers

const paperwork_expired = "UNMATCH cleared because expired paperwork R2"

// Subscribes to a fact that expires just after this time.
fn watch_paperwork(edit dispatch: Client, end: MonotonicTime) {
  check(request(edit dispatch, "PUBLISH paperwork R2 {ttl_until(end + 50ms)}") == "OK", "it fits")
  check(request(edit dispatch, "SUBSCRIBE cleared paperwork R2") == "MATCH cleared", "it matches")
  check(dispatch.next_line() == "OK", "it's subscribed")
}

fn ttl_until(end: MonotonicTime) -> Text { "ttl={max(end - Clock.monotonic(), 1ms)}" }

// Publishes until the broker has no room, and returns the numbers of the facts that it took.
fn fill(edit client: Client, line: fn(Int) -> Text) -> List<Int> {
  var taken = List<Int>()
  for start in 0..100_000 by 1_000 {
    client.send(List.filled_by(1_000, n => "{line(start + n)}\n").join(""))
    for n in start..start + 1_000 {
      reply = client.next_line()
      if reply == "OK" { taken.push(n) } else { check(is_refusal(reply), reply) }
    }

    if taken.size < start + 1_000 { break }
  }

  taken
}

fn is_refusal(reply: Str) -> Bool { reply.starts_with("ERR too-many-facts ") }
