// Checks how many facts the built server holds if it has never been full, whatever came and went
// before. PROGRAM is its path, and PORT is a free port.
import net
import settings
import ./harness { Client, check, connect, expect_ok, large_fact, request, send_all, with_server }

const max_facts = 100_000

fn main() {
  port = settings.port("PORT") else panic("PORT isn't set")
  with_server(port, "256M", () => a_tenth_of_the_notes_stay(port))
  with_server(port, "32M", () => a_few_sightings_stay(port))
}

fn a_tenth_of_the_notes_stay(port: net.Port) {
  var gate = connect(port)
  pass_through(edit gate, 200_000, 10, n => "note{" {n.zero_pad(40)}".repeat(15)}")
  send_all(edit gate, max_facts - 20_001, n => "PUBLISH {large_fact(n)}")
  expect_ok(edit gate, "PUBLISH hold R2 x-ray")
  check(request(edit gate, "PUBLISH hold R3").starts_with("ERR too-many-facts "), "it's full")
}

// A fresh broker holds over 30,000 of the same facts.
fn a_few_sightings_stay(port: net.Port) {
  var gate = connect(port)
  pass_through(edit gate, 100_000, 50, n => "seen R{n} gate")
  send_all(edit gate, 28_000, n => "PUBLISH manifest R{n}{" {n.zero_pad(36)}".repeat(3)}")
}

// ## Helpers

// Publishes facts, and withdraws each straight away unless its number is a multiple of `step`.
fn pass_through(edit gate: Client, count: Size, step: Size, fact: fn(Int) -> Text) {
  send_all(edit gate, 2 * count, at => {
    n = at / 2
    "{if at % 2 == 0 or n % step == 0 { "PUBLISH" } else { "WITHDRAW" }} {fact(n)}"
  })
}
