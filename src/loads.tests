import random
import ./board { Board, no_deadline }
import ./helpers { fact }
import ./joins { TooManyMatches }
import ./model { Model }
import ./protocol

const query = protocol.parse_query("paperwork ?r _, at ?r ?yard, not hold ?r *")
const trailer: Load = Map.of_pairs([("r", "R2")])

fn matcher_with(current: [Str]) -> Matcher {
  var matcher = Matcher(query, 100)
  for text in current { _ = matcher.update(fact(text), true) }
  matcher
}

fn published(texts: [Str]) -> List<Change> {
  texts.map(text => Change { event: :published, fact: fact(text) })
}

expect words_of(Map.of_pairs([("d", "ana"), ("t", "T7"), ("u", "ana")])) == ["T7", "ana"]
expect check_variables(Map.of_pairs([("r", "R2"), ("t", "T7")]), query) fails :no_such_variable

test "the matcher's answer stands, unless there's news of the match that it found" {
  matcher = matcher_with(["paperwork R2 cleared", "at R2 north"])
  expect has_match_after(trailer, matcher, published(["hold R3", "at R2 south", "photo R2"]))
    == true
  expect has_match_after(trailer, matcher, published(["hold R3", "hold R2 x ray"])) is none
}

test "if it found no match, its answer stands unless there's news of the load" {
  matcher = matcher_with(["paperwork R2 cleared", "paperwork R3 cleared", "at R3 north"])
  expect has_match_after(trailer, matcher, published(["hold R3", "at R4 south"])) == false
  expect has_match_after(trailer, matcher, published(["at R2 south"])) is none
}

fn has_match_now(load: Load, asked: Query, limit: Size, current: [Fact]) -> Bool {
  var state = Board()
  for published in current { state.publish(published, no_deadline) }
  has_match_among(load, asked, limit, state.snapshot(asked, choice_of(load, asked)).facts)
}

test "only the facts that concern the load are joined afresh" {
  current = ["paperwork R2 ok", "at R2 north", "paperwork R3 ok", "at R3 north", "at R3 south"].map(
    text => fact(text)
  )
  expect has_match_now(trailer, query, 1, current)
  expect not has_match_now(trailer, query, 1, current + [fact("hold R2")])
  expect has_match_now(trailer, query, 1, current + [fact("at R2 south")]) fails TooManyMatches {}
}

test "however far behind the matcher is, the answer is the one that a plain model gives" {
  var rng = random.new(each(0..300)), expected = Model {}
  texts = model.random_patterns(edit rng)
  var matcher = Matcher(protocol.parse_query(texts.join(", ")), 100)
  var current = Set<Fact>(), news = List<Change>()
  for _ in 0..30 {
    text = model.random_fact(edit rng)
    is_new = current.add(fact(text))
    if not is_new { current.swap_remove(fact(text)) }
    _ = if is_new { expected.publish(text, none) } else { expected.remove(text, "withdrawn") }
    news.push(Change { event: if is_new { :published } else { :withdrawn }, fact: fact(text) })
    if rng.below(3) == 0 {
      for change in news { _ = matcher.update(change.fact, change.event.is_arrival) }
      news.clear()
    }

    pairs = model.random_load(edit rng, texts)
    (load, answer) = (Map.of_pairs(pairs), expected.fits(texts, pairs))
    expect has_match_now(load, matcher.query, 100, current.keys()) == answer
    expect has_match_after(load, matcher, news) != not answer
  }
}
