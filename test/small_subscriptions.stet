// Checks that a subscription which keeps next to nothing costs nobody anything, however many facts
// the built server has when it's made. PROGRAM is its path, and PORT is a free port.
import net
import settings
import tasks
import ./harness {
  Client, connect, expect_line, expect_ok, held, large_fact, publish_loads, send_all, with_server,
}

fn main() {
  port = settings.port("PORT") else panic("PORT isn't set")
  with_server(port, "32M", () => desks_subscribe_in_turn(port, 5_000, 10, 0s))
  with_server(port, "32M", () => desks_subscribe_in_turn(port, 10_000, 1, 0s))
  with_server(port, "64M", () => desks_subscribe_in_turn(port, 24_000, 10, 100ms))
  with_server(port, "256M", () => desks_subscribe_at_once(port))
  with_server(port, "32M", () => another_desk_is_behind(port))
}

fn desks_subscribe_in_turn(port: net.Port, loads: Size, count: Size, pause: Duration) {
  var gate = connect(port)
  publish_loads(edit gate, loads)
  var desks = List.filled_by(count, _ => {
    _ = tasks.sleep(pause)
    watch_holds(port)
  })

  all_hear_of_a_hold(edit gate, edit desks)
}

fn desks_subscribe_at_once(port: net.Port) {
  var gate = connect(port)
  send_all(edit gate, 99_000, n => "PUBLISH {large_fact(n)}")
  var desks = tasks.map_index(10, _ => watch_holds(port))
  all_hear_of_a_hold(edit gate, edit desks)
}

// The first desk has more announcements waiting than the sockets can hold.
fn another_desk_is_behind(port: net.Port) {
  var gate = connect(port), slow = connect(port)
  names = List.filled_by(30, n => n.zero_pad(64))
  for name in names { expect_ok(edit slow, "SUBSCRIBE {name} blink ?n") }
  publish_loads(edit gate, 5_000)
  expect_ok(edit slow, "PING")
  send_all(edit gate, 5_000, n => "{if n % 2 == 0 { "PUBLISH" } else { "WITHDRAW" }} blink 1")

  var desks = List.filled_by(6, _ => watch_holds(port))
  expect_ok(edit gate, "WITHDRAW tractor T1 ok")
  slow.send("PING\n")
  for _ in 0..2_500 {
    for name in names { expect_line(edit slow, "MATCH {name} n=1") }
    for name in names {
      expect_line(edit slow, "UNMATCH {name} n=1 because withdrawn blink 1")
    }
  }

  expect_line(edit slow, "OK")
  all_hear_of_a_hold(edit gate, edit desks)
}

// ## Helpers

fn watch_holds(port: net.Port) -> Client {
  var desk = connect(port)
  expect_ok(edit desk, held)
  desk
}

fn all_hear_of_a_hold(edit gate: Client, edit desks: [Client]) {
  expect_ok(edit gate, "PUBLISH hold R2")
  for edit desk in desks { expect_line(edit desk, "MATCH held r=R2") }
}
