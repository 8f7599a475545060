// The facts, loads, desks and jobs that the scripts give the server.
import net
import ./harness {
  Client, check, connect, expect_ok, expect_ok_after_news, is_cut_off, says_full, send_all,
}

// This is README.md's number, and mustn't come from the code that the scripts check.
pub const max_facts = 100_000

// ## Facts

pub fn small_fact(n: Int) -> Text { "paperwork T{n} cleared" }

pub fn large_fact(n: Int) -> Text { "large{" {n.zero_pad(64)}".repeat(15)}" }

// Facts that all take the same room. `ttl` is empty, or begins with a space.
pub data Shape { word_count: Size, word_size: Size, ttl: Text }

pub const largest = Shape { word_count: 16, word_size: 64, ttl: " ttl=1h" }

// No two rounds have a fact in common.
pub fn Shape.fact(self, round: Int, n: Int) -> Text {
  List.filled(@word_count, (round * max_facts + n).zero_pad(@word_size)).join(" ")
}

pub fn Shape.publish_line(self, round: Int, n: Int) -> Text { "PUBLISH {@fact(round, n)}{@ttl}" }

// ## Loads

pub const load_patterns = "driver ?driver ?tractor, tractor ?tractor ok, "
  + "hitched ?tractor ?trailer, paperwork ?trailer cleared, not hold ?trailer *"

pub const free_load_patterns =
  "{load_patterns}, not taken ?driver _, not taken ?tractor _, not taken ?trailer _"

// The four facts of a load. `ttl` is its paperwork's.
pub fn load_facts(driver: Str, tractor: Str, trailer: Str, ttl: Str = "") -> List<Text> {
  [
    "driver {driver} {tractor}",
    "tractor {tractor} ok",
    "hitched {tractor} {trailer}",
    "paperwork {trailer} cleared{ttl}",
  ]
}

pub fn publish_all(edit gate: Client, facts: [Text]) {
  send_all(edit gate, facts.size, at => "PUBLISH {facts[at]}")
}

// Load 7 has driver D7, tractor T7 and trailer R7.
pub fn publish_loads(edit gate: Client, count: Size) {
  loads = List.filled_by(count, n => load_facts("D{n}", "T{n}", "R{n}", " ttl=1h"))
  publish_all(edit gate, loads.flatten())
}

// ## Desks

pub const subscribe_to_holds = "SUBSCRIBE held hold ?r *"

// Makes 30 subscriptions with long names, which it returns. A few thousand changes to `blink` facts
// then make more announcements than the sockets can hold.
pub fn subscribe_to_blinks(edit desk: Client) -> List<Text> {
  names = List.filled_by(30, n => n.zero_pad(64))
  for name in names { expect_ok(edit desk, "SUBSCRIBE {name} blink ?n") }
  names
}

// Adds dispatchers that follow every driver, until one of them doesn't fit.
pub fn fill_with_dispatchers(port: net.Port) -> List<Client> {
  var crowd = List<Client>()
  loop {
    var client = connect(port)
    if is_cut_off(() => expect_ok(edit client, "SUBSCRIBE busy driver ?d, driver ?d, never")) {
      return crowd
    }

    crowd.push(client)
  }
}

// ## Jobs
// A job of any size comes from a load that's one fact, with a variable for each of its long words.

pub fn variables(word_count: Size) -> Text { List.filled_by(word_count, n => "?v{n}").join(" ") }

pub fn job_words(job: Str, word_count: Size) -> Text {
  List.filled_by(word_count, n => "{job}-{n}".pad_start(64, 'x')).join(" ")
}

pub fn as_pairs(text: Str) -> Text {
  words = text.words().list()
  List.filled_by(words.size, n => "v{n}={words[n]}").join(" ")
}

// Starts each job by the desk's subscription `s`, whose pattern is `prefix` and then the variables.
// Each load's own fact is withdrawn again, so only the jobs stay. Returns the replies to each job's
// PUBLISH, TAKE and WITHDRAW.
pub fn start_jobs(
  edit desk: Client,
  jobs: [Text],
  prefix: Str,
  word_count: Size,
  ttl: fn() -> Text,
) -> List<List<Text>> {
  for job in jobs {
    words = job_words(job, word_count)
    fact = "{prefix}{words}"
    desk.send("PUBLISH {fact}\nTAKE {job} s {as_pairs(words)} {ttl()}\nWITHDRAW {fact}\n")
  }

  List.filled_by(jobs.size, _ => List.filled_by(3, _ => desk.next_reply()))
}

// Starts jobs until the broker has no room, and returns their names.
pub fn fill_with_jobs(port: net.Port, word_count: Size, ttl: fn() -> Text) -> List<Text> {
  var desk = connect(port), jobs = List<Text>()
  expect_ok_after_news(edit desk, "SUBSCRIBE s {variables(word_count)}")
  loop {
    count = jobs.size
    names = List.filled_by(100, n => "J{count + n}")
    for at, replies in start_jobs(edit desk, names, "", word_count, ttl) {
      if replies[1] == "OK" {
        jobs.push(names[at])
      } else {
        check(replies.any(reply => says_full(reply)), replies[1])
      }
    }

    if jobs.size < count + names.size { return jobs }
  }
}
