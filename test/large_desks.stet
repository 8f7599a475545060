// Checks that a desk with a large subscription stays connected to the built server, for as long as
// it's up to date and fits in the memory. PROGRAM is its path, and PORT is a free port.
import net
import settings
import ./harness { Client, ask, check, connect, expect_ok, publish_loads, send_all, with_server }

const ready = "SUBSCRIBE ready driver ?driver ?tractor, tractor ?tractor ok, "
  + "hitched ?tractor ?trailer, paperwork ?trailer cleared, not hold ?trailer *, "
  + "not taken ?driver _, not taken ?tractor _, not taken ?trailer _"

fn main() {
  port = settings.port("PORT") else panic("PORT isn't set")
  with_server(port, "32M", () => a_desk_makes_each_request(port))
  with_server(port, "32M", () => a_desk_listens_while_holds_expire(port))
  with_server(port, "256M", () => desks_take_turns(port, 24_000, 1))
  with_server(port, "256M", () => desks_take_turns(port, 10_000, 3))
}

fn a_desk_makes_each_request(port: net.Port) {
  var gate = connect(port)
  publish_loads(edit gate, 3_000)
  var desk = watch_loads(port)
  expect_ok(edit desk, "TAKE J1 {load(1)} ttl=10m", [taken_line(1)])
  for line in ["RENEW J1 ttl=1h", "PURGE R1", "RELEASE J1"] { expect_ok(edit desk, line) }
  expect_ok(edit desk, "PUBLISH hold R2", ["UNMATCH {load(2)} because published hold R2"])
  expect_ok(edit desk, "WITHDRAW hold R2", ["MATCH {load(2)}"])
}

fn a_desk_listens_while_holds_expire(port: net.Port) {
  var gate = connect(port)
  publish_loads(edit gate, 3_000)
  var desk = watch_loads(port)
  send_all(edit gate, 1_000, n => "PUBLISH hold R{n} ttl={100 + n}ms")
  lines = List.filled_by(2_000, _ => desk.next_line())
  for kind in ["UNMATCH ", "MATCH "] {
    check(lines.count(line => line.starts_with(kind)) == 1_000, "it hears of each hold")
  }

  expect_ok(edit desk, "PING")
}

fn desks_take_turns(port: net.Port, loads: Size, count: Size) {
  var gate = connect(port)
  publish_loads(edit gate, loads)
  var desks = List.filled_by(count, _ => watch_loads(port))
  for n in 0..300 {
    since_last_turn = List.filled_by(min(n + 1, count), back => taken_line(n - back)).reversed()
    expect_ok(edit desks[n % count], "TAKE J{n} {load(n)}", since_last_turn.map(line => line[..]))
  }
}

// ## Helpers

fn watch_loads(port: net.Port) -> Client {
  var desk = connect(port)
  check(ask(edit desk, ready) == "OK", "it subscribes")
  desk
}

fn load(n: Int) -> Text { "ready driver=D{n} tractor=T{n} trailer=R{n}" }

fn taken_line(n: Int) -> Text { "UNMATCH {load(n)} because published taken D{n} J{n}" }
