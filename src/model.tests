// A slow, plain broker for one dispatcher, written from SPEC.md and README.md. It works on the text
// of the protocol, keeps no partial matches, and calls none of the real code.
import random { Rng }

// There are few words, so that random facts and patterns often meet.
const kinds: List<Text> = ["p", "q"]
const words: List<Text> = ["a", "b", "c"]
const variables: List<Text> = ["?x", "?y", "?z"]

pub fn random_fact(edit rng: Rng) -> Text { random_words(edit rng, words) }

pub fn random_patterns(edit rng: Rng) -> List<Text> {
  terms = variables + variables + ["a", "_"]
  var patterns = List.filled_by(1 + rng.below(3), _ => random_pattern(edit rng, terms))

  bound = terms.filter(term => not variables.has(term) or patterns.any(p => p.contains(term)))
  for _ in 0..rng.below(3) { patterns.push("not {random_pattern(edit rng, bound)}") }
  rng.shuffle(edit patterns)
  patterns
}

// Jobs are named by the same few words, so that a variable can stand for one.
pub fn random_job(edit rng: Rng) -> Text { words[rng.below(words.size)] }

// Gives a word to most of these patterns' variables, in any order.
pub fn random_load(edit rng: Rng, patterns: [Text]) -> List<(Text, Text)> {
  var load = List<(Text, Text)>()
  for variable in variables {
    if patterns.any(p => p.contains(variable)) and rng.below(4) > 0 {
      load.push((variable[1..], words[rng.below(words.size)]))
    }
  }

  rng.shuffle(edit load)
  load
}

// A `*` comes after the last word, or takes its place.
fn random_pattern(edit rng: Rng, terms: [Text]) -> Text {
  text = random_words(edit rng, terms)
  match rng.below(6) {
    0 => "{text} *"
    1 => "{text.cut_last(' ').0} *"
    else => text
  }
}

fn random_words(edit rng: Rng, choices: [Text]) -> Text {
  var text = copy kinds[rng.below(kinds.size)]
  for _ in 0..1 + rng.below(2) { text.add(" {choices[rng.below(choices.size)]}") }
  text
}

// Deadlines are in the test's own ticks, and none means never.
data Published { fact: Text, deadline: Int? }
data Subscribed { name: Text, patterns: List<Text> }

// Each method that changes something returns the lines that the dispatcher should get.
pub data Model {
  now: Int = 0,
  published: List<Published> = [],  // These are in the order that their deadlines were set.
  subscribed: List<Subscribed> = [],
}

pub fn Model.has(self, fact: Str) -> Bool { @published.any(each => each.fact == fact) }

pub fn Model.publish(edit self, fact: Str, ticks: Int?) -> List<Text> {
  before = self
  deadline = ticks.map(count => @now + count)
  if @published.first_where(each => each.fact == fact) is some(current) {
    if (current.deadline else 1_000_000) > (deadline else 1_000_000) { return [] }
  }

  @published.retain(each => each.fact != fact)
  @published.push(Published { fact, deadline })
  @news_since(before, "published {fact}")
}

pub fn Model.remove(edit self, fact: Str, event: Str) -> List<Text> {
  before = self
  @published.retain(each => each.fact != fact)
  @news_since(before, "{event} {fact}")
}

// Returns the lines and then the reply. A space sorts before any byte of a word, so these texts
// sort as their words do.
pub fn Model.purge(edit self, word: Str) -> List<Text> {
  facts = @published.map(each => copy each.fact)
  going = facts.filter(fact => "{fact} ".contains(" {word} ") and not fact.starts_with("taken "))
  if going.is_empty() { return ["ERR no-such-fact"] }
  going.sorted().flat_map(fact => @remove(fact, "withdrawn")) + ["OK"]
}

pub fn Model.tick(edit self) -> List<Text> {
  @now += 1
  due = @published.filter(each => each.deadline == @now)
  due.flat_map(each => @remove(each.fact, "expired"))
}

pub fn Model.subscribe(edit self, name: Str, patterns: [Text]) -> List<Text> {
  @subscribed.push(Subscribed { name, patterns })
  @matches(patterns).map(found => "MATCH {name}{found}")
}

// Returns the lines and then the reply, which leaves out an error's explanation.
pub fn Model.take_load(
  edit self,
  job: Str,
  patterns: [Text],
  load: [(Text, Text)],
  ticks: Int?,
) -> List<Text> {
  if load.is_empty() { return ["ERR bad-arguments"] }
  if not @facts_of(job).is_empty() { return ["ERR job-in-use"] }
  wanted = words.filter(word => load.any(pair => pair.1 == word))
  for word in wanted {
    for other in words {
      if @has("taken {word} {other}") { return ["ERR already-taken {word} {other}"] }
    }
  }

  if not @fits(patterns, load) { return ["ERR no-match"] }
  wanted.flat_map(word => @publish("taken {word} {job}", ticks)) + ["OK"]
}

pub fn Model.release(edit self, job: Str) -> List<Text> {
  facts = @facts_of(job)
  if facts.is_empty() { return ["ERR no-such-job"] }
  facts.flat_map(fact => @remove(fact, "withdrawn")) + ["OK"]
}

pub fn Model.renew(edit self, job: Str, ticks: Int) -> List<Text> {
  facts = @facts_of(job)
  if facts.is_empty() { return ["ERR no-such-job"] }
  facts.flat_map(fact => @publish(fact, ticks)) + ["OK"]
}

fn Model.facts_of(self, job: Str) -> List<Text> {
  words.map(word => "taken {word} {job}").filter(fact => @has(fact))
}

pub fn Model.fits(self, patterns: [Text], load: [(Text, Text)]) -> Bool {
  @matches(patterns).any(found => {
    load.all(((variable, word)) => found.words().has("{variable}={word}"))
  })
}

fn Model.news_since(self, before: Model, cause: Str) -> List<Text> {
  var lines = List<Text>()
  for each in @subscribed {
    (was, now) = (before.matches(each.patterns), @matches(each.patterns))
    for found in was.filter(found => not now.has(found)) {
      lines.push("UNMATCH {each.name}{found} because {cause}")
    }

    for found in now.filter(found => not was.has(found)) { lines.push("MATCH {each.name}{found}") }
  }

  lines
}

// Tries every word for every variable.
fn Model.matches(self, patterns: [Text]) -> List<Text> {
  var tries: List<(Text, List<Text>)> = [("", copy patterns)]
  for variable in variables.filter(variable => patterns.any(p => p.contains(variable))) {
    tries = tries.flat_map(((label, texts)) => words.map(word => {
      ("{label} {variable[1..]}={word}", texts.map(text => text.replace(variable, word)))
    }))
  }

  tries.filter(((_, texts)) => texts.all(text => @is_true(text))).map(((label, _)) => copy label)
}

fn Model.is_true(self, pattern: Str) -> Bool {
  if pattern.strip_prefix("not ") is some(rest) { return not @is_true(rest) }
  wanted = pattern.trim_suffix(" *").words().list()
  @published.any(each => {
    var found = each.fact.words().list()
    if pattern.ends_with(" *") { found.truncate(wanted.size) }
    found.size == wanted.size and every at, word in wanted { word == "_" or word == found[at] }
  })
}
