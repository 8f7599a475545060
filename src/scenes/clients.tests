// What the scenes share: how their clients talk to the server, and the yard that most of them use.
import server/scenarios { write_bytes }

// ## Talking

// Sends a request on the named connection, which stays open, and returns the lines that arrive.
pub fn send(connection: Str, request: Str) -> Text { exchange(connection, "{request}\n") }

pub fn receive(connection: Str) -> Text { exchange(connection, "") }

pub fn exchange(connection: Str, text: Str) -> Text {
  write_bytes(connection, text, 1s).bytes().utf8_lossy().trim_end()
}

pub fn publish(connection: Str, facts: [Str]) {
  for fact in facts { expect send(connection, "PUBLISH {fact}") == "OK" }
}

// Each of these requests gets just this error.
pub fn expect_refused(connection: Str, code: Str, requests: [Str]) {
  for request in requests {
    expect send(connection, request).lines() is [reply] and reply.starts_with("ERR {code} ")
  }
}

// ## Reading what came back

// Leaves an error's code, and the word and job of `already-taken`.
pub fn without_explanation(line: Str) -> Text {
  if not line.starts_with("ERR ") or line.starts_with("ERR already-taken ") { return line }
  line.words().list()[..2].join(" ")
}

// Returns the matches that these lines leave standing. None may be announced or withdrawn twice.
pub fn standing_matches(transcript: Str) -> List<Text> {
  var standing = Set<Text>()
  for line in transcript.lines() {
    if line.strip_prefix("MATCH ") is some(found) {
      expect standing.add(found)
    } else if line.strip_prefix("UNMATCH ") is some(rest) {
      expect standing.swap_remove(rest.cut_text(" because ").0)
    } else {
      expect line == "OK"
    }
  }

  standing.keys().sorted()
}

// ## The yard

pub const load_patterns = "driver ?driver ?tractor, tractor ?tractor ok, "
  + "hitched ?tractor ?trailer, paperwork ?trailer cleared, not hold ?trailer *"

pub const free_load_patterns =
  "{load_patterns}, not taken ?driver _, not taken ?tractor _, not taken ?trailer _"

pub const subscribe_ready = "SUBSCRIBE ready {load_patterns}"

// The load that `publish_yard` makes ready, and its match as the subscription `ready` announces it.
pub const load_words = "driver=ana tractor=T7 trailer=R2"
pub const ready_match = "ready {load_words}"

pub fn publish_yard() {
  publish("gate", ["driver ana T7", "tractor T7 ok", "hitched T7 R2", "paperwork R2 cleared"])
}
