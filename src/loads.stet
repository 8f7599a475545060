// Decides whether a load fits a subscription now. The subscription may be behind, and may never
// catch up while publishers keep sending, so nothing here waits for it.
part proofs/loads

import ./broker
import ./facts { Fact }
import ./history { Change }
import ./jobs { Words }
import ./matcher { Matcher }
import ./patterns { Choice, Values }
import ./queries { Query }
import ./rejection { Rejection }

// A word for some of a subscription's variables, by their names.
pub type Load = Map<Text, Text>

// The meaning of a load that has_match: these facts satisfy the query, in a way that has the load's
// words.
pub spec fn has_match(load: Load, query: Query, current: SpecSet<Fact>) -> Bool {
  any values: Values {
    query.is_satisfied(values, current) and is_load_of(load, query.names, values)
  }
}

spec fn is_load_of(load: Load, names: [Text], values: [Text]) -> Bool {
  values.size == names.size and every at, name in names {
    if load.get(name) is some(word) { values[at] == word }
  }
}

pub fn words_of(load: Load) -> Words {
  require not load.is_empty()

  claim every word: Text { result.has(word) == load.values().has(word) }

  var words = load.values()
  words.sort()
  words.dedup()
  words
}

pub fn check_variables(load: Load, query: Query) {
  claim succeeds == every variable, _ in load { query.names.has(variable) }

  if load.any((variable, _) => not query.names.has(variable)) { fail Rejection.no_such_variable }
}

// Whether a load fits the facts at a position in the history.
pub data Verdict { has_match: Bool, position: Int }

// Judges by the current facts, though the matcher has only seen the changes up to `seen`.
pub fn judge(load: Load, matcher: Matcher, seen: Int) -> Verdict {
  claim every changes: List<Change> {
    if succeeds and broker.tells(changes) and matcher.is_at(changes, seen) {
      0 <= result.position <= changes.size
        and result.has_match
          == has_match(load, matcher.query, history.replay(changes[..result.position]))
    }
  }

  end = broker.end_of_history()
  proof history.other_facts_stay(seen, end)
  if has_match_after(load, matcher, broker.changes_between(seen, end)) is some(answer) {
    return Verdict { has_match: answer, position: end }
  }

  snapshot = broker.snapshot(matcher.query, choice_of(load, matcher.query))
  answer = has_match_among(load, matcher.query, matcher.limit, snapshot.facts)
  Verdict { has_match: answer, position: snapshot.position }
}

// Whether the load fits after changes that the matcher hasn't seen yet. Returns none if one of them
// could make a difference, which is rare.
fn has_match_after(load: Load, matcher: Matcher, news: [Change]) -> Bool? {
  claim every earlier: SpecSet<Fact>, later: SpecSet<Fact> {
    if matcher.has_seen(earlier)
        and history.differ_by(earlier, later, news)
        and result is some(answer) {
      answer == has_match(load, matcher.query, later)
    }
  }

  choice = choice_of(load, matcher.query)
  found = find(matcher.matches, choice)

  // One match is enough, so it doesn't matter what happens to the others.
  watched = if found is some(values) { values.map(word => some(word)) } else { choice }
  if news.any(change => matcher.query.concerns(watched, change.fact)) { return none }
  prove every earlier: SpecSet<Fact>, later: SpecSet<Fact>, values: Values {
    if matcher.has_seen(earlier)
        and history.differ_by(earlier, later, news)
        and patterns.completes_choice(values, watched) {
      matcher.query.is_satisfied(values, later) == matcher.query.is_satisfied(values, matcher.facts)
    }
  } by {
    other_facts_are_ignored(matcher.query, values, matcher.facts, later)
  }

  found is not none
}

// Whether the load fits, given the facts that concern it. This joins them afresh, and only fails if
// they put the query over the limit.
fn has_match_among(load: Load, query: Query, limit: Size, current: [Fact]) -> Bool {
  claim every all: SpecSet<Fact> {
    if query.has_enough(choice_of(load, query), current, all) {
      if succeeds { result == has_match(load, query, all) } else { query.is_over(limit, all) }
    }
  }

  choice = choice_of(load, query)
  var matcher = Matcher(query, limit)
  for at, fact in current {
    invariant not matcher.has_given_up
      and identical(matcher.query, query)
      and matcher.limit == limit
    invariant every other: Fact { matcher.facts.has(other) == current[..at].has(other) }

    spec joined = facts.after(matcher.facts, fact, true)
    prove every all: SpecSet<Fact> {
      if query.has_enough(choice, current, all) and query.is_over(limit, joined) {
        query.is_over(limit, all)
      }
    } by {
      more_facts_are_over_too(query, limit, joined, all)
    }

    _ = matcher.update(fact, true)
  }

  prove every all: SpecSet<Fact>, values: Values {
    if query.has_enough(choice, current, all) and patterns.completes_choice(values, choice) {
      query.is_satisfied(values, all) == query.is_satisfied(values, matcher.facts)
    }
  } by {
    other_facts_are_ignored(query, values, matcher.facts, all)
  }

  find(matcher.matches, choice) is not none
}

fn choice_of(load: Load, query: Query) -> Choice {
  claim result.size == query.names.size
  claim every values: Values {
    patterns.completes_choice(values, result) == is_load_of(load, query.names, values)
  }

  query.names.map(name => load.get(name))
}

// Returns a match that has the chosen words. It only has to search if some are left out.
fn find(matches: Set<Values>, choice: Choice) -> Values? {
  claim if result is some(values) {
    matches.has(values) and patterns.completes_choice(values, choice)
  }

  claim if result is none {
    every values in matches { not patterns.completes_choice(values, choice) }
  }

  if choice.all(word => word is not none) {
    values = choice.map(word => word else panic("they're all chosen"))
    return if matches.has(values) { values } else { none }
  }

  for values in matches {
    if patterns.completes_choice(values, choice) { return values }
  }

  none
}
