// Decides whether a load fits a subscription now. The subscription may be behind, and may never
// catch up while publishers keep sending, so nothing here waits for it.
import ./facts { Fact }
import ./history { Change }
import ./jobs { Words }
import ./matcher { Matcher }
import ./patterns { Choice, Values }
import ./queries { Query }
import ./rejection { Rejection }

// A word for some of a subscription's variables, by their names.
pub type Load = Map<Text, Text>

pub fn words_of(load: Load) -> Words {
  require not load.is_empty()

  var words = load.values()
  words.sort()
  words.dedup()
  words
}

pub fn check_variables(load: Load, query: Query) {
  if load.any((variable, _) => not query.names.has(variable)) { fail Rejection.no_such_variable }
}

// Whether the load fits after changes that the matcher hasn't seen yet. Returns none if one of them
// could make a difference, which is rare.
pub fn fits_after(load: Load, matcher: Matcher, news: [Change]) -> Bool? {
  choice = choice_of(load, matcher.query)
  found = find(matcher.matches, choice)

  // One match is enough, so it doesn't matter what happens to the others.
  watched = if found is some(values) { values.map(word => some(word)) } else { choice }
  if news.any(change => concerns(matcher.query, watched, change.fact)) { return none }
  found is not none
}

// Whether the load fits these facts. This joins those that concern it afresh, and only fails if the
// facts put the query over the limit.
pub fn fits_among(load: Load, query: Query, limit: Size, current: [Fact]) -> Bool {
  choice = choice_of(load, query)
  var matcher = Matcher(query, limit)
  for fact in current {
    if concerns(query, choice, fact) { _ = matcher.update(fact, true) }
  }

  find(matcher.matches, choice) is not none
}

fn choice_of(load: Load, query: Query) -> Choice { query.names.map(name => load.get(name)) }

// If this is false, the fact has no bearing on any combination that has the chosen words.
fn concerns(query: Query, choice: Choice, fact: Fact) -> Bool {
  query.conditions.any(condition => condition.pattern.may_describe(choice, fact))
}

// Returns a match that has the chosen words. It only has to search if some are left out.
fn find(matches: Set<Values>, choice: Choice) -> Values? {
  if choice.all(word => word is not none) {
    values = choice.map(word => word else panic("they're all chosen"))
    return if matches.has(values) { values } else { none }
  }

  for values in matches {
    if patterns.fills(values, choice) { return values }
  }

  none
}
