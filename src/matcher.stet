// Keeps one query's matches up to date as facts come and go. A change passes down a chain of joins,
// each of which keeps its partial matches, so it only costs as much as the combinations it touches.
part proofs/matcher

import ./facts { Fact }
import ./history { Change }
import ./joins { Join, TooManyMatches, Updates }
import ./patterns { Values }
import ./queries { Query }

pub data Difference { formed: Set<Values> = Set(), broken: Set<Values> = Set() }

pub type Matcher {
  pub readonly query: Query,
  pub readonly matches: Set<Values> = Set(),
  pub readonly has_given_up: Bool = false,
  pub readonly limit: Size,
  steps: List<Join>,  // There's one for each of the query's conditions.
  // The facts that it has been told of, less those that it has been told are gone.
  pub readonly facts: ProofOnly<SpecSet<Fact>> = proof_only(SpecSet<Fact>()),
}
  claim @has_given_up or is_wired(@steps, @query, @facts, @matches)
  // **Exact.** The matches are exactly the combinations that the current facts satisfy.
  claim @has_given_up
    or every values: Values { @matches.has(values) == @query.is_satisfied(values, @facts) }
  claim @has_given_up or are_within(@steps, @matches, @limit)

spec fn are_within(steps: [Join], matches: Set<Values>, limit: Int) -> Bool {
  matches.size <= limit and every at in 1..steps.size { steps[at].counted.size() <= limit }
}

// Each step holds just what the one before it passes on, and the matches are what the last does.
spec fn is_wired(
  steps: [Join],
  query: Query,
  current: SpecSet<Fact>,
  matches: Set<Values>,
) -> Bool {
  steps.size == query.conditions.size
    and (every at, step in steps { follows(step, query.conditions[at], current) })
    and (every at in 0..steps.size, partial: Values {
      steps[at].has_partial(partial) == reaches(steps, at, partial)
    })
    and (every values: Values { matches.has(values) == reaches(steps, steps.size, values) })
}

spec fn follows(step: Join, condition: queries.Condition, current: SpecSet<Fact>) -> Bool {
  identical(step.evidence.pattern, condition.pattern)
    and step.is_negated == condition.is_negated
    and identical(step.evidence.facts, current)
}

// Whether these values come out of the steps before `at`. The chain starts from no values.
spec fn reaches(steps: [Join], at: Int, values: Values) -> Bool {
  if 0 < at <= steps.size { steps[at - 1].passes(values) } else { values.is_empty() }
}

// It needn't have been told of the facts that fit none of its patterns.
pub spec fn Matcher.has_seen(self, current: SpecSet<Fact>) -> Bool {
  not @has_given_up and @query.sees_alike(@facts, current)
}

// Whether it has seen the facts as they were at this position in a history.
pub spec fn Matcher.is_at(self, changes: [Change], position: Int) -> Bool {
  0 <= position <= changes.size and @has_seen(history.replay(changes[..position]))
}

// It gives up if the query's first patterns, or all of them, ever have over `limit` combinations.
pub fn Matcher.new(take query: Query, limit: Size) -> Matcher {
  claim identical(result.query, query)
    and identical(result.facts, SpecSet<Fact>())
    and not result.has_given_up
  claim result.limit == limit

  var steps = query.conditions.map(condition => Join(condition.pattern, condition.is_negated))
  _ = steps[0].set_partial([], true)
  proof wired_is_exact(steps, query, SpecSet<Fact>(), Set<Values>())
  Matcher { query, limit, steps }
}

// Takes in a fact's arrival or removal, and returns what that does to the matches.
pub fn Matcher.update(edit self, fact: Fact, is_present: Bool) -> Difference {
  require not @has_given_up

  claim identical(@query, old @query)
  claim identical(@facts, facts.after(old @facts, fact, is_present))
  claim @has_given_up == fails

  // **Limit.** It gives up exactly when the facts now give some step too many combinations.
  claim @limit == old @limit and fails == @query.is_over(@limit, @facts)

  // So a withdrawal or an expiry never costs a dispatcher its subscription.
  claim is_present or succeeds

  // The difference is exactly the matches that are new, and exactly those that are gone.
  claim if succeeds {
    every values: Values {
      result.formed.has(values) == (@matches.has(values) and not (old @matches).has(values))
        and result.broken.has(values) == ((old @matches).has(values) and not @matches.has(values))
    }
  }

  // **Cause.** A match only breaks if this fact is one that it needed and has just lost, or one
  // that rules it out and has just arrived.
  claim if succeeds {
    every values in result.broken { @query.is_upset_by(values, fact, is_present) }
  }

  spec seen = facts.before_or_after(@facts, fact, is_present)
  proof within_is_not_over(@steps, @query, @facts, @matches, @limit)
  proof partials_are_combinations(@steps, @query, @facts, @matches, seen)
  @facts = proof_only(facts.after(@facts, fact, is_present))
  @has_given_up = true  // This stands if a step fails partway.
  var updates = Updates()
  for at in 0..@steps.size {
    invariant every later in at..@steps.size { identical(@steps[later], (old @steps)[later]) }
    invariant every done in 0..at { follows(@steps[done], @query.conditions[done], @facts) }
    invariant every done in 0..at, partial: Values {
      @steps[done].has_partial(partial) == reaches(@steps, done, partial)
    }

    invariant every values: Values {
      reaches(@steps, at, values) == (updates.get(values) else reaches(old @steps, at, values))
    }

    invariant every done in 1..at { @steps[done].counted.size() <= @limit }
    invariant every values, _ in updates { @query.is_combination(at, values, seen) }
    invariant at > 0 or updates.is_empty()

    proof step_has_only_combinations(@steps[at], @query, at, updates, seen, @limit)
    updates = @steps[at].update(fact, is_present, updates, @limit)
  }

  difference = apply(updates, edit @matches)
  proof wired_is_exact(@steps, @query, @facts, @matches)
  if @matches.size > @limit {
    proof crowd_is_over(@query, @steps.size, SpecSet.of(@matches.keys()), seen, @limit)
    fail TooManyMatches {}
  }

  proof within_is_not_over(@steps, @query, @facts, @matches, @limit)
  prove every values in difference.broken { @query.is_upset_by(values, fact, is_present) } by {
    only_its_own_facts_break_a_match(@query, values, old @facts, fact, is_present)
  }

  @has_given_up = false
  difference
}

// **Holds.** A combination is never a match while a fact that the query rules out applies to it.
pub proof fn a_hold_always_blocks(
  matcher: Matcher,
  values: Values,
  condition: queries.Condition,
  hold: Fact,
) {
  require not matcher.has_given_up and matcher.facts.has(hold)
  require matcher.query.conditions.has(condition) and condition.is_negated
  require condition.pattern.describes(values, hold)

  claim not matcher.matches.has(values)
}

// **Any further words.** If `not hold ?trailer` would rule out the `start` of a hold, then
// `not hold ?trailer *` rules out the hold, whatever follows.
pub proof fn further_words_never_hide_a_hold(
  matcher: Matcher,
  values: Values,
  clauses: [queries.Clause],
  clause: queries.Clause,
  start: Fact,
  hold: Fact,
) {
  require not matcher.has_given_up
    and matcher.facts.has(hold)
    and start.words().is_prefix_of(hold.words())
  require matcher.query.is_made_of(clauses) and clauses.has(clause)
  require clause.is_negated and clause.is_open
  require patterns.spells(clause.terms, false, matcher.query.names, values, start)

  claim not matcher.matches.has(values)

  queries.means_what_was_written(matcher.query, clauses, values, matcher.facts)
}

// **Order.** The matches depend on which facts there are, and not on how they came to be there.
pub proof fn history_is_ignored(a: Matcher, b: Matcher) {
  require not a.has_given_up and not b.has_given_up
  require identical(a.query, b.query)
  require every fact: Fact { a.facts.has(fact) == b.facts.has(fact) }

  claim every values: Values { a.matches.has(values) == b.matches.has(values) }
}

fn apply(updates: Updates, edit matches: Set<Values>) -> Difference {
  claim every values: Values {
    matches.has(values) == (updates.get(values) else (old matches).has(values))
      and result.formed.has(values) == (matches.has(values) and not (old matches).has(values))
      and result.broken.has(values) == ((old matches).has(values) and not matches.has(values))
  }

  var difference = Difference {}
  for values, is_match in updates {
    if is_match {
      if matches.add(values) { difference.formed.add(values) }
    } else if matches.swap_remove(values) {
      difference.broken.add(values)
    }
  }

  difference
}
