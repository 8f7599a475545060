// Reads requests and writes replies. README.md describes the protocol.
import time
import ./facts { Fact }
import ./history { Change }
import ./patterns { Term, Values }
import ./queries { Clause, Query }
import ./rejection { Rejection }

pub const max_line_size = 4_096
const max_word_size = 64
const max_words = 16
const max_patterns = 16

pub type Request =
  | publish(fact: Fact, lifetime: Duration?)
  | withdraw(Fact)
  | subscribe(name: Text, query: Query)
  | unsubscribe(name: Text)
  | ping

// ## Requests

pub fn parse(line: [u8]) -> Request {
  text = line.utf8_lossy()
  words = text.words().list()
  match words[..] {
    ["PUBLISH", .., last] if last.strip_prefix("ttl=") is some(lifetime) =>
      :publish(parse_fact(words[1..words.size - 1]), parse_lifetime(lifetime))
    ["PUBLISH", ..] => :publish(parse_fact(words[1..]), none)
    ["WITHDRAW", ..] => :withdraw(parse_fact(words[1..]))
    ["SUBSCRIBE", name, _, ..] => :subscribe(parse_word(name), parse_query(words[2..].join(" ")))
    ["UNSUBSCRIBE", name] => :unsubscribe(parse_word(name))
    ["PING"] => :ping
    ["SUBSCRIBE" | "UNSUBSCRIBE" | "PING", ..] => fail Rejection.bad_arguments
    else => fail Rejection.unknown_command
  }
}

fn parse_lifetime(text: Str) -> Duration {
  lifetime = time.parse_duration(text) else fail Rejection.bad_ttl
  if lifetime > 0s { lifetime } else { fail Rejection.bad_ttl }
}

fn parse_fact(words: [Str]) -> Fact {
  check_shape(words)
  Frozen.of(words.map(word => parse_word(word)))
}

// Reads patterns such as `tractor ?t, not hold ?t _`.
pub fn parse_query(text: Str) -> Query {
  clauses = text.split(',').list()
  if clauses.size > max_patterns { fail Rejection.too_many_patterns }
  Query(clauses.map(clause => parse_clause(clause.words().list())))
}

fn parse_clause(words: [Str]) -> Clause {
  is_negated = words.first() is some(first) and is_not(first)
  pattern = if is_negated { words[1..] } else { words }
  check_shape(pattern)
  Clause { terms: pattern.map(word => parse_term(word)), is_negated }
}

fn parse_term(word: Str) -> Term {
  if word == "_" { return :anything }
  if word.strip_prefix("?") is some(name) {
    if not is_word(name) { fail Rejection.bad_variable }
    return :variable(name)
  }

  :word(parse_word(word))
}

// No pattern could ask for a fact that began with "not".
fn check_shape(words: [Str]) {
  if not 1 <= words.size <= max_words or is_not(words[0]) { fail Rejection.bad_fact }
}

fn is_not(word: Str) -> Bool { word.equals_no_case_ascii("not") }

fn parse_word(word: Str) -> Text {
  if is_word(word) { word } else { fail Rejection.bad_word }
}

// Words are ASCII, so that two that look the same are the same. They leave out the characters that
// the protocol uses, so that a word can't pass for anything else in an announcement.
fn is_word(word: Str) -> Bool {
  1 <= word.size <= max_word_size and word != "_" and word.bytes.all(is_word_byte)
}

fn is_word_byte(byte: u8) -> Bool {
  byte.is_letter() or byte.is_digit() or byte is '-' | '_' | '.' | ':' | '/' | '@' | '+' | '#'
}

// ## Replies and announcements

pub fn rejection_line(reason: Rejection) -> Text { "ERR {reason.code} {reason.explanation}\n" }

pub fn match_line(subscription: Str, bindings: Str) -> Text { "MATCH {subscription}{bindings}\n" }

pub fn unmatch_line(subscription: Str, bindings: Str, cause: Change) -> Text {
  "UNMATCH {subscription}{bindings} because {cause.event.name} {cause.fact.join(" ")}\n"
}

pub fn ended_line(subscription: Str) -> Text { "ENDED {subscription} too-many-matches\n" }

// Passes each match to `use`, as ` name=value` pairs. The pairs and the matches are both sorted, so
// that neither shows the order in which the patterns were joined or the facts arrived.
pub fn each_as_bindings<E>(names: [Text], matches: Set<Values>, use: fn(Str) fails E) fails E {
  if matches.is_empty() { return }
  numbers = List.filled_by(names.size, number => number).sorted_by(number => names[number][..])

  // Positions are sorted in place of the matches, which may be too large to copy.
  var order = List.filled_by(matches.size, position => position)
  order.sort_with((a, b) => comes_before(matches.key_at(a), matches.key_at(b), numbers))
  for position in order {
    values = matches.key_at(position)
    use(numbers.map(number => " {names[number]}={values[number]}").join(""))
  }
}

fn comes_before(a: Values, b: Values, numbers: [Int]) -> Bool {
  numbers.first_where(number => a[number] != b[number]) is some(first) and a[first] < b[first]
}
