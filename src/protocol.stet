// Reads requests and writes replies. README.md describes the protocol.
import time
import ./facts { Fact, max_word_size, max_words }
import ./history { Change }
import ./loads { Load }
import ./patterns { Term, Values }
import ./queries { Clause, Query }
import ./rejection { Rejection }

pub const max_line_size = 4_096
const max_patterns = 16
const max_load_size = 16

pub type Request = for_board(BoardRequest) | for_desk(DeskRequest)

// These need nothing but the board that all connections share.
pub type BoardRequest =
  | publish(fact: Fact, lifetime: Duration?)
  | withdraw(Fact)
  | purge(word: Text)
  | release(job: Text)
  | renew(job: Text, lifetime: Duration)
  | ping

// These need the connection's own subscriptions.
pub type DeskRequest =
  | subscribe(name: Text, query: Query)
  | unsubscribe(name: Text)
  | take_load(job: Text, subscription: Text, load: Load, lifetime: Duration?)

// ## Requests

pub fn parse(line: [u8]) -> Request {
  claim if succeeds { result.is_written_as(line.utf8_lossy().words().list()) }

  text = line.utf8_lossy()
  words = text.words().list()
  if parse_for_desk(words) is some(request) { return :for_desk(request) }
  :for_board(parse_for_board(words))
}

// Returns none for any other command.
fn parse_for_desk(words: [Str]) -> DeskRequest? {
  claim if succeeds and result is some(request) { request.is_written_as(words) }

  match words {
    ["SUBSCRIBE", name, _, ..] => :subscribe(parse_word(name), parse_query(words[2..].join(" ")))
    ["UNSUBSCRIBE", name] => :unsubscribe(parse_word(name))
    ["TAKE", job, name, .., last] if last.strip_prefix("ttl=") is some(lifetime) => {
      load = parse_load(words[3..words.size - 1])
      :take_load(parse_word(job), parse_word(name), load, parse_lifetime(lifetime))
    }
    ["TAKE", job, name, ..] => {
      load = parse_load(words[3..])
      :take_load(parse_word(job), parse_word(name), load, none)
    }
    ["SUBSCRIBE" | "UNSUBSCRIBE" | "TAKE", ..] => fail Rejection.bad_arguments
    else => none
  }
}

fn parse_for_board(words: [Str]) -> BoardRequest {
  claim if succeeds { result.is_written_as(words) }

  match words {
    ["PUBLISH", .., last] if last.strip_prefix("ttl=") is some(lifetime) =>
      :publish(parse_fact(words[1..words.size - 1]), parse_lifetime(lifetime))
    ["PUBLISH", ..] => :publish(parse_fact(words[1..]), none)
    ["WITHDRAW", ..] => :withdraw(parse_fact(words[1..]))
    ["PURGE", word] => :purge(parse_word(word))
    ["RELEASE", job] => :release(parse_word(job))
    ["RENEW", job, last] if last.strip_prefix("ttl=") is some(lifetime) =>
      :renew(parse_word(job), parse_lifetime(lifetime))
    ["PING"] => :ping
    ["PURGE" | "RELEASE" | "RENEW" | "PING", ..] => fail Rejection.bad_arguments
    else => fail Rejection.unknown_command
  }
}

fn parse_lifetime(text: Str) -> Duration {
  lifetime = time.parse_duration(text) else fail Rejection.bad_ttl
  if lifetime > 0s { lifetime } else { fail Rejection.bad_ttl }
}

fn parse_fact(words: [Str]) -> Fact {
  claim if succeeds { result.words() == words }

  check_shape(words)
  if not words.all(is_word) { fail Rejection.bad_word }
  Fact(words)
}

// Reads pairs such as `trailer=R2`. A fault in their form is reported before a bad word is.
fn parse_load(pairs: [Str]) -> Load {
  claim if succeeds { has_pairs(result, pairs) }

  if not 1 <= pairs.size <= max_load_size { fail Rejection.bad_arguments }
  var load = Load()
  for pair in pairs {
    (variable, some(word)) = pair.cut('=') else fail Rejection.bad_arguments
    if variable == "ttl" or load.has(variable) { fail Rejection.bad_arguments }
    load[variable] = word
  }

  if not load.all((variable, word) => is_word(variable) and is_word(word)) {
    fail Rejection.bad_word
  }

  load
}

// Reads patterns such as `tractor ?t, not hold ?t *`.
pub fn parse_query(text: Str) -> Query {
  claim if succeeds { asks_for(result, text) }

  parts = text.split(',').list()
  if parts.size > max_patterns { fail Rejection.too_many_patterns }
  clauses = parts.map(part => parse_clause(part))
  Query(clauses)
}

fn parse_clause(text: Str) -> Clause {
  claim if succeeds { is_clause_written_as(result, text.word_list()) }

  words = text.words().list()
  is_negated = words.first() is some(first) and is_not(first)
  pattern = if is_negated { words[1..] } else { words }
  check_shape(pattern)
  is_open = pattern.size > 1 and pattern[pattern.size - 1] == "*"
  terms = if is_open { pattern[..pattern.size - 1] } else { pattern }
  Clause { terms: terms.map(word => parse_term(word)), is_open, is_negated }
}

fn parse_term(word: Str) -> Term {
  claim if succeeds { is_term_written_as(result, word) }

  if word == "_" { return :anything }
  if word.strip_prefix("?") is some(name) {
    if not is_word(name) { fail Rejection.bad_variable }
    return :variable(name)
  }

  :word(parse_word(word))
}

// No pattern could ask for a fact that began with "not".
fn check_shape(words: [Str]) {
  if not 1 <= words.size <= max_words or is_not(words[0]) { fail Rejection.bad_fact }
}

fn is_not(word: Str) -> Bool { word.equals_no_case_ascii("not") }

fn parse_word(word: Str) -> Text {
  if is_word(word) { word } else { fail Rejection.bad_word }
}

// Words are ASCII, so that two that look the same are the same. They leave out the characters that
// the protocol uses, so that a word can't pass for anything else in an announcement.
fn is_word(word: Str) -> Bool {
  1 <= word.size <= max_word_size and word != "_" and word.bytes.all(is_word_byte)
}

fn is_word_byte(byte: u8) -> Bool {
  byte.is_letter() or byte.is_digit() or byte is '-' | '_' | '.' | ':' | '/' | '@' | '+' | '#'
}

// ## What a line means

// Whether these are the words of a line that makes this request.
spec fn Request.is_written_as(self, words: [Str]) -> Bool {
  match self {
    :for_board(request) => request.is_written_as(words)
    :for_desk(request) => request.is_written_as(words)
  }
}

spec fn BoardRequest.is_written_as(self, words: [Str]) -> Bool {
  words.size > 0 and match self {
    :publish(fact, none) => words[0] == "PUBLISH" and fact.words() == words[1..]
    :publish(fact, some(lifetime)) => words[0] == "PUBLISH"
      and words.size > 1
      and fact.words() == words[1..words.size - 1]
      and is_ttl(words[words.size - 1], lifetime)
    :withdraw(fact) => words[0] == "WITHDRAW" and fact.words() == words[1..]
    :purge(word) => words.size == 2 and words[0] == "PURGE" and words[1] == word
    :release(job) => words.size == 2 and words[0] == "RELEASE" and words[1] == job
    :renew(job, lifetime) =>
      words.size == 3 and words[0] == "RENEW" and words[1] == job and is_ttl(words[2], lifetime)
    :ping => words.size == 1 and words[0] == "PING"
  }
}

spec fn DeskRequest.is_written_as(self, words: [Str]) -> Bool {
  words.size > 0 and match self {
    :subscribe(name, query) => words[0] == "SUBSCRIBE"
      and words.size > 2
      and words[1] == name
      and asks_for(query, words[2..].join(" "))
    :unsubscribe(name) => words.size == 2 and words[0] == "UNSUBSCRIBE" and words[1] == name
    :take_load(job, name, load, lifetime) => words[0] == "TAKE"
      and words.size > 3
      and words[1] == job
      and words[2] == name
      and match lifetime {
        none => has_pairs(load, words[3..])
        some(ttl) =>
          has_pairs(load, words[3..words.size - 1]) and is_ttl(words[words.size - 1], ttl)
      }
  }
}

spec fn is_ttl(word: Str, lifetime: Duration) -> Bool {
  word.strip_prefix("ttl=") is some(text) and time.parse_duration(text) == lifetime
}

// Whether the load has each of these pairs, and no other.
spec fn has_pairs(load: Load, pairs: [Str]) -> Bool {
  load.size == pairs.size and every at, pair in pairs {
    pair.cut('=') is (variable, some(word))
      and load.key_at(at) == variable
      and load.get(variable) == word
  }
}

// Whether the query is made of the patterns that stand between this text's commas.
spec fn asks_for(query: Query, text: [u8]) -> Bool {
  any clauses: List<Clause> {
    are_written_as(clauses, text.parts(',')) and query.is_made_of(clauses)
  }
}

spec fn are_written_as(clauses: [Clause], parts: [[u8]]) -> Bool {
  clauses.size == parts.size
    and every at, clause in clauses { is_clause_written_as(clause, parts[at].word_list()) }
}

spec fn is_clause_written_as(clause: Clause, words: [[u8]]) -> Bool {
  start = if clause.is_negated { 1 } else { 0 }
  words.size == start + clause.terms.size + (if clause.is_open { 1 } else { 0 })
    and clause.is_open == (words.size > 0 and words[words.size - 1] == "*")
    and clause.is_negated == (words.size > 0 and words[0].equals_no_case_ascii("not"))
    and every at, term in clause.terms { is_term_written_as(term, words[start + at]) }
}

spec fn is_term_written_as(term: Term, word: [u8]) -> Bool {
  match term {
    :anything => word == "_"
    :variable(name) => word == "?" + name
    :word(text) => word == text and word != "_" and word != "*" and word.first() != '?'
  }
}

// ## Replies and announcements

pub fn reply_line(rejection: Rejection?) -> Text {
  reason = rejection else return "OK\n"
  if reason is :already_taken(word, job) { return "ERR {reason.code} {word} {job}\n" }
  "ERR {reason.code} {reason.explanation}\n"
}

pub fn match_line(subscription: Str, bindings: Str) -> Text { "MATCH {subscription}{bindings}\n" }

pub fn unmatch_line(subscription: Str, bindings: Str, cause: Change) -> Text {
  "UNMATCH {subscription}{bindings} because {cause.event.name} {cause.fact.text()}\n"
}

pub fn ended_line(subscription: Str) -> Text { "ENDED {subscription} too-many-matches\n" }

// Passes each match to `use`, as ` name=value` pairs. The pairs and the matches are both sorted, so
// that neither shows the order in which the patterns were joined or the facts arrived.
pub fn each_as_bindings<E>(names: [Text], matches: Set<Values>, use: fn(Str) fails E) fails E {
  if matches.is_empty() { return }
  numbers = List.filled_by(names.size, number => number).sorted_by(number => names[number][..])

  // Positions are sorted in place of the matches, which may be too large to copy.
  var order = List.filled_by(matches.size, position => position)
  order.sort_with((a, b) => comes_before(matches.key_at(a), matches.key_at(b), numbers))
  for position in order {
    values = matches.key_at(position)
    use(numbers.map(number => " {names[number]}={values[number]}").join(""))
  }
}

fn comes_before(a: Values, b: Values, numbers: [Int]) -> Bool {
  numbers.first_where(number => a[number] != b[number]) is some(first) and a[first] < b[first]
}
