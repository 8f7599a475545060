// Takes loads from the built server, at its limits and while publishers send as fast as they can.
// PROGRAM is its path, and PORT is a free port.
import net
import settings
import tasks
import ./harness {
  Client, check, connect, during_flood, expect_line, expect_ok, expect_ok_after_news,
  expect_refused, send_all, with_server,
}
import ./yard { free_load_patterns, load_facts, load_patterns, max_facts, publish_all }

const load = "driver=ana tractor=T7 trailer=R2"

fn main() {
  port = settings.port("PORT") else panic("PORT isn't set")
  with_server(port, () => exactly_the_most_facts(port))
  with_server(port, () => eight_desks_race_for_each_load(port))
  with_server(port, () => a_hold_comes_and_goes(port))
  with_server(port, () => a_trailer_keeps_moving(port))
}

fn exactly_the_most_facts(port: net.Port) {
  var gate = connect(port), desk = connect(port)
  publish_all(edit gate, load_facts("ana", "T7", "R2"))
  send_all(edit gate, max_facts - 6, n => "PUBLISH other {n}")
  expect_ok_after_news(edit desk, "SUBSCRIBE ready {free_load_patterns}")

  expect_refused(edit desk, "TAKE J1 ready {load}", "too-many-facts")
  expect_ok(edit gate, "WITHDRAW other 0")  // There's now room for three.
  expect_ok_after_news(edit desk, "TAKE J1 ready {load}")
  expect_refused(edit gate, "PUBLISH hold R5", "too-many-facts")
  expect_refused(edit gate, "PUBLISH taken b K", "reserved-fact")
  for line in ["RENEW J1 ttl=1h", "RELEASE J1", "PUBLISH hold R5"] { expect_ok(edit gate, line) }
}

type Desk { client: Client, won: List<Text> = [] }

fn eight_desks_race_for_each_load(port: net.Port) {
  var desks = List.filled_by(8, _ => Desk { client: connect(port) })
  for edit desk in desks {
    expect_ok(edit desk.client, "SUBSCRIBE ready {free_load_patterns}")
  }

  during_flood(port, "PUBLISH noise\nWITHDRAW noise\n", () => {
    _ = tasks.all(
      () => tasks.each(edit desks, (number, desk) => desk.take_each_match(number, 200)),
      () => {
        var gate = connect(port)
        for n in 0..200 { publish_all(edit gate, load_facts("D{n}", "T{n}", "R{n}")) }
      },
    )
  })

  won = desks.flat_map(desk => copy desk.won)
  check(won.size == 200 and Set.of(won).size == 200, "each load is taken once")
  var watcher = connect(port)
  watcher.send("SUBSCRIBE t taken ?word ?job\n")
  for _ in 0..600 {
    check(watcher.next_line().starts_with("MATCH t "), "there are 600 facts")
  }

  expect_line(edit watcher, "OK")
}

fn Desk.take_each_match(edit self, number: Int, count: Size) {
  var asked = List<Text>(), answered = 0
  while answered < count {
    line = @client.next_line()
    if line.strip_prefix("MATCH ready ") is some(words) {
      @client.send("TAKE J{number}-{asked.size} ready {words}\n")
      asked.push(words)
    } else if not line.starts_with("UNMATCH ready ") {
      check(line == "OK" or line.starts_with("ERR already-taken "), line)
      if line == "OK" { @won.push(asked[answered]) }
      answered += 1
    }
  }
}

fn a_hold_comes_and_goes(port: net.Port) {
  var gate = connect(port), watcher = connect(port)
  publish_all(edit gate, load_facts("ana", "T7", "R2"))
  for subscription in ["h hold R2", "t taken ?w _"] {
    expect_ok(edit watcher, "SUBSCRIBE {subscription}")
  }

  during_flood(port, "PUBLISH hold R2\nWITHDRAW hold R2\n", () => {
    _ = tasks.all(
      () => watch_jobs(edit watcher, 1_000),
      () => {
        var desk = connect(port), taken = 0
        expect_ok_after_news(edit desk, "SUBSCRIBE ready {load_patterns}")
        while taken < 1_000 {
          reply = desk.reply_to("TAKE J1 ready {load}")
          if reply.starts_with("ERR no-match ") { continue }
          check(reply == "OK", reply)
          expect_ok_after_news(edit desk, "RELEASE J1")
          taken += 1
        }
      },
    )
  })
}

// No job starts while there's a hold, and nothing comes between the lines of a take or a release.
fn watch_jobs(edit watcher: Client, count: Size) {
  var is_held = false, released = 0
  while released < count {
    line = watcher.next_line()
    if line == "MATCH t w=R2" {
      check(not is_held, "there's no hold")
      for word in ["T7", "ana"] { expect_line(edit watcher, "MATCH t w={word}") }
    } else if line == release_line("R2") {
      for word in ["T7", "ana"] { expect_line(edit watcher, release_line(word)) }
      released += 1
    } else {
      check(line == if is_held { "UNMATCH h because withdrawn hold R2" } else { "MATCH h" }, line)
      is_held = not is_held
    }
  }
}

fn release_line(word: Str) -> Text { "UNMATCH t w={word} because withdrawn taken {word} J1" }

// The load always fits, but no one match lasts. The broker is nearly full.
fn a_trailer_keeps_moving(port: net.Port) {
  var gate = connect(port), desk = connect(port)
  publish_all(edit gate, load_facts("ana", "T7", "R2"))
  send_all(edit gate, max_facts - 10, n => "PUBLISH at R{n} a")
  expect_ok_after_news(edit desk, "SUBSCRIBE ready {free_load_patterns}, at ?trailer ?yard")
  during_flood(
    port,
    "PUBLISH at R2 b\nWITHDRAW at R2 a\nPUBLISH at R2 a\nWITHDRAW at R2 b\n",
    () => {
      for _ in 0..300 {
        expect_ok_after_news(edit desk, "TAKE J1 ready {load}")
        expect_ok_after_news(edit desk, "RELEASE J1")
      }
    },
  )
}
