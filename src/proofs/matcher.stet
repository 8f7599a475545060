// Why a chain of joins that each do their own part finds exactly the query's matches.
part of matcher

proof fn wired_is_exact(steps: [Join], query: Query, current: SpecSet<Fact>, matches: Set<Values>) {
  require is_wired(steps, query, current, matches)

  claim every values: Values { matches.has(values) == query.is_satisfied(values, current) } by {
    if values.size == query.names.size {
      reaches_if_met(steps, query, current, matches, values, steps.size)
    }
  }
}

// The first values of a combination get as far as `at` if it meets the conditions before that.
proof fn reaches_if_met(
  steps: [Join],
  query: Query,
  current: SpecSet<Fact>,
  matches: Set<Values>,
  values: Values,
  at: Int,
) {
  require is_wired(steps, query, current, matches)
  require 0 <= at <= steps.size and queries.count_before(query.conditions, at) <= values.size

  claim reaches(steps, at, values[..queries.count_before(query.conditions, at)])
    == every earlier in 0..at {
      query.conditions[earlier].pattern.is_found(values, current)
        != query.conditions[earlier].is_negated
    }

  decreases at

  if at > 0 {
    reaches_if_met(steps, query, current, matches, values, at - 1)
    pattern = query.conditions[at - 1].pattern
    patterns.later_values_are_ignored(pattern, values, current)
    prove values[..pattern.variable_count()][..pattern.known_count] == values[..pattern.known_count]
  }
}

proof fn only_its_own_facts_break_a_match(
  query: Query,
  values: Values,
  before: SpecSet<Fact>,
  fact: Fact,
  is_present: Bool,
) {
  require query.is_satisfied(values, before)
  require not query.is_satisfied(values, facts.after(before, fact, is_present))

  claim query.is_upset_by(values, fact, is_present)
}
