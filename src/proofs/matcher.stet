// Why a chain of joins that each do their own part finds exactly the query's matches.
part of matcher

proof fn wired_is_exact(steps: [Join], query: Query, current: SpecSet<Fact>, matches: Set<Values>) {
  require is_wired(steps, query, current, matches)

  claim every values: Values { matches.has(values) == query.is_satisfied(values, current) } by {
    if values.size == query.names.size {
      reaches_if_met(steps, query, current, matches, values, steps.size)
    }
  }
}

// The first values of a combination get as far as `at` if it meets the conditions before that.
proof fn reaches_if_met(
  steps: [Join],
  query: Query,
  current: SpecSet<Fact>,
  matches: Set<Values>,
  values: Values,
  at: Int,
) {
  require is_wired(steps, query, current, matches)
  require 0 <= at <= steps.size and queries.count_before(query.conditions, at) <= values.size

  claim reaches(steps, at, values[..queries.count_before(query.conditions, at)])
    == every earlier in 0..at {
      query.conditions[earlier].pattern.is_found(values, current)
        != query.conditions[earlier].is_negated
    }

  decreases at

  if at > 0 {
    reaches_if_met(steps, query, current, matches, values, at - 1)
    pattern = query.conditions[at - 1].pattern
    patterns.later_values_are_ignored(pattern, values, current)
    prove values[..pattern.variable_count()][..pattern.known_count] == values[..pattern.known_count]
  }
}

proof fn only_its_own_facts_break_a_match(
  query: Query,
  values: Values,
  before: SpecSet<Fact>,
  fact: Fact,
  is_present: Bool,
) {
  require query.is_satisfied(values, before)
  require not query.is_satisfied(values, facts.after(before, fact, is_present))

  claim query.is_upset_by(values, fact, is_present)
}

// ## Why it gives up when it's over its limit, and only then

proof fn partials_are_combinations(
  steps: [Join],
  query: Query,
  current: SpecSet<Fact>,
  matches: Set<Values>,
  seen: SpecSet<Fact>,
) {
  require is_wired(steps, query, current, matches)
  require every fact: Fact {
    if current.has(fact) { seen.has(fact) }
  }

  claim every at in 0..steps.size, values: Values {
    if steps[at].has_partial(values) { query.is_combination(at, values, seen) }
  } by {
    reaches_if_met(steps, query, current, matches, values, at)
  }
}

proof fn step_has_only_combinations(
  step: Join,
  query: Query,
  at: Int,
  inputs: Updates,
  seen: SpecSet<Fact>,
  limit: Int,
) {
  require 0 <= at < query.conditions.size
  require identical(step.evidence.pattern, query.conditions[at].pattern)
  require step.is_negated == query.conditions[at].is_negated
  require every values: Values {
    if step.may_reach(values, inputs) { query.is_combination(at, values, seen) }
  }

  claim every values: Values {
    if step.may_pass(values, inputs, seen) { query.is_combination(at + 1, values, seen) }
  } by {
    prove query.is_combination(at, values[..step.evidence.pattern.known_count], seen)
    prove every earlier in 0..at {
      query.conditions[earlier].is_negated
        or query.conditions[earlier].pattern.is_found(values, seen)
    }
  }
}

proof fn crowd_is_over(
  query: Query,
  count: Int,
  crowd: SpecSet<Values>,
  current: SpecSet<Fact>,
  limit: Int,
) {
  require 1 <= count <= query.conditions.size and crowd.size() > limit
  require every values: Values {
    if crowd.has(values) { query.is_combination(count, values, current) }
  }

  claim query.is_over(limit, current)
}

proof fn within_is_not_over(
  steps: [Join],
  query: Query,
  current: SpecSet<Fact>,
  matches: Set<Values>,
  limit: Int,
) {
  require is_wired(steps, query, current, matches) and are_within(steps, matches, limit)

  claim not query.is_over(limit, current)

  prove every count in 1..=steps.size, crowd: SpecSet<Values> {
    if (every values: Values {
      if crowd.has(values) { query.is_combination(count, values, current) }
    }) {
      crowd.size() <= limit
    }
  } by {
    crowd_is_within(steps, query, current, matches, limit, count, crowd)
  }
}

// A negated step has the same combinations as the one before it, and a plain one passes on its own.
proof fn crowd_is_within(
  steps: [Join],
  query: Query,
  current: SpecSet<Fact>,
  matches: Set<Values>,
  limit: Int,
  count: Int,
  crowd: SpecSet<Values>,
) {
  require is_wired(steps, query, current, matches) and are_within(steps, matches, limit)
  require 1 <= count <= steps.size
  require every values: Values {
    if crowd.has(values) { query.is_combination(count, values, current) }
  }

  claim crowd.size() <= limit

  decreases count

  if query.conditions[count - 1].is_negated {
    crowd_is_within(steps, query, current, matches, limit, count - 1, crowd)
  } else {
    prove every values: Values {
      if crowd.has(values) { reaches(steps, count, values) }
    } by {
      reaches_if_met(steps, query, current, matches, values, count)
    }

    kept = if count == steps.size { matches.keys() } else { steps[count].counted.keys() }
    pigeonhole(crowd.keys(), values => values, kept)
  }
}
