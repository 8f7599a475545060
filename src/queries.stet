// What a subscription asks for: several patterns, linked by the variables that they share.
import ./facts { Fact }
import ./patterns { Choice, Pattern, Term, Values }
import ./rejection { Rejection }

// A pattern as it was written, with or without `not`. If it's open, its terms were followed by `*`.
pub data Clause { terms: List<Term>, is_open: Bool, is_negated: Bool }

// The meaning of a subscription as it was written. With a word for each name, each plain pattern
// spells a current fact, and no negated one does.
pub spec fn are_met(
  clauses: [Clause],
  names: [Text],
  values: [Text],
  current: SpecSet<Fact>,
) -> Bool {
  values.size == names.size and every clause in clauses {
    clause.is_negated != any fact: Fact {
      current.has(fact) and patterns.spells(clause.terms, clause.is_open, names, values, fact)
    }
  }
}

// Whether a pattern without `not` has this variable.
pub spec fn is_bound(clauses: [Clause], name: Text) -> Bool {
  any clause in clauses { not clause.is_negated and clause.terms.has(:variable(name)) }
}

spec fn is_valid(clauses: [Clause]) -> Bool {
  (any clause in clauses { not clause.is_negated })
    and every clause in clauses, term in clause.terms {
      if term is :variable(name) { is_bound(clauses, name) }
    }
}

pub data Condition { pattern: Pattern, is_negated: Bool }

pub type Query {
  pub readonly names: List<Text>,            // The variables, in the order of their numbers.
  pub readonly conditions: List<Condition>,  // These are in the order that they're joined.
}
  claim is_chain(@conditions, @names.size)
  claim patterns.are_distinct(@names)
  claim not @conditions.is_empty() and not @conditions[0].is_negated
  claim every later in 0..@conditions.size, earlier in 0..later {
    if @conditions[earlier].is_negated { @conditions[later].is_negated }
  }

// Each condition knows the variables of those before it, and a negated one adds none.
pub spec fn is_chain(conditions: [Condition], variable_count: Int) -> Bool {
  variable_count == count_before(conditions, conditions.size)
    and every at, condition in conditions {
      condition.pattern.known_count == count_before(conditions, at)
        and (not condition.is_negated
          or condition.pattern.variable_count() == condition.pattern.known_count)
    }
}

pub spec fn count_before(conditions: [Condition], at: Int) -> Int {
  if 0 < at <= conditions.size { conditions[at - 1].pattern.variable_count() } else { 0 }
}

// The meaning of a query. With these values for its variables, each plain pattern spells a current
// fact, and no negated one does.
pub spec fn Query.is_satisfied(self, values: [Text], current: SpecSet<Fact>) -> Bool {
  values.size == @names.size and every condition in @conditions {
    condition.pattern.is_found(values, current) != condition.is_negated
  }
}

// Whether the facts give these values to the plain patterns among the first `count` conditions. The
// negated ones are left out, since a combination that's ruled out still has to be remembered.
pub spec fn Query.is_combination(self, count: Int, values: [Text], current: SpecSet<Fact>) -> Bool {
  0 <= count <= @conditions.size
    and values.size == count_before(@conditions, count)
    and every at in 0..count {
      @conditions[at].is_negated or @conditions[at].pattern.is_found(values, current)
    }
}

// Whether some step of the join has over `limit` different combinations.
pub spec fn Query.is_over(self, limit: Int, current: SpecSet<Fact>) -> Bool {
  any count in 1..=@conditions.size, crowd: SpecSet<Values> {
    crowd.size() > limit and every values: Values {
      if crowd.has(values) { @is_combination(count, values, current) }
    }
  }
}

// Whether this is the removal of a fact that the combination needs, or the arrival of one that
// rules it out.
pub spec fn Query.is_upset_by(self, values: [Text], fact: Fact, is_arrival: Bool) -> Bool {
  any condition in @conditions {
    condition.pattern.describes(values, fact) and condition.is_negated == is_arrival
  }
}

// Whether the combination needs this fact, or is ruled out by it.
pub spec fn Query.depends_on(self, values: [Text], fact: Fact) -> Bool {
  any condition in @conditions { condition.pattern.describes(values, fact) }
}

// Whether two sets of facts only differ in those that fit none of the patterns.
pub spec fn Query.sees_alike(self, a: SpecSet<Fact>, b: SpecSet<Fact>) -> Bool {
  every values: Values, fact: Fact {
    if @depends_on(values, fact) { a.has(fact) == b.has(fact) }
  }
}

// **Unseen.** Leaving out such facts changes neither the matches nor whether there are too many.
pub proof fn unfit_facts_are_ignored(query: Query, a: SpecSet<Fact>, b: SpecSet<Fact>) {
  require query.sees_alike(a, b)

  claim every values: Values {
    query.is_satisfied(values, a) == query.is_satisfied(values, b)
  }

  claim every limit: Int { query.is_over(limit, a) == query.is_over(limit, b) }

  prove every count: Int, values: Values {
    query.is_combination(count, values, a) == query.is_combination(count, values, b)
  }
}

// Whether these are some of the current facts, and include all that bear on the chosen words.
pub spec fn Query.has_enough(self, choice: Choice, given: [Fact], current: SpecSet<Fact>) -> Bool {
  (every fact in given { current.has(fact) }) and every values: Values, fact: Fact {
    if patterns.has_chosen_words(values, choice)
        and @depends_on(values, fact)
        and current.has(fact) {
      given.has(fact)
    }
  }
}

// If this is false, the fact has no bearing on any combination that has the chosen words.
pub fn Query.concerns(self, choice: Choice, fact: Fact) -> Bool {
  claim every values: Values {
    if patterns.has_chosen_words(values, choice) and @depends_on(values, fact) { result }
  }

  claim if result {
    any condition in @conditions { condition.pattern.is_fitted_by(fact) }
  }

  @conditions.any(condition => condition.pattern.may_describe(choice, fact))
}

// Whether there's a condition for each of these clauses, and no other.
pub spec fn Query.is_made_of(self, clauses: [Clause]) -> Bool {
  (every clause in clauses {
    any condition in @conditions { condition.is_made_of(clause, @names) }
  })
    and (every condition in @conditions {
      any clause in clauses { condition.is_made_of(clause, @names) }
    })
}

spec fn Condition.is_made_of(self, clause: Clause, names: [Text]) -> Bool {
  @is_negated == clause.is_negated and @pattern.is_numbering_of(clause.terms, clause.is_open, names)
}

// **Meaning.** A query asks for just what was written, in whatever order it's joined.
pub proof fn means_what_was_written(
  query: Query,
  clauses: [Clause],
  values: [Text],
  current: SpecSet<Fact>,
) {
  require query.is_made_of(clauses)

  claim query.is_satisfied(values, current) == are_met(clauses, query.names, values, current)
  claim every fact: Fact, is_arrival: Bool {
    query.is_upset_by(values, fact, is_arrival) == any clause in clauses {
      patterns.spells(clause.terms, clause.is_open, query.names, values, fact)
        and clause.is_negated == is_arrival
    }
  }

  prove every condition in query.conditions, clause in clauses {
    if condition.is_made_of(clause, query.names) {
      every fact: Fact {
        condition.pattern.describes(values, fact)
          == patterns.spells(clause.terms, clause.is_open, query.names, values, fact)
      }
    }
  }
}

pub fn Query.new(clauses: [Clause]) -> Query {
  claim succeeds == is_valid(clauses)
  claim if succeeds { result.is_made_of(clauses) }

  // A match has one word for each variable that was written.
  claim if succeeds {
    every name: Text { result.names.has(name) == is_bound(clauses, name) }
  }

  var names = List<Text>(), conditions = List<Condition>()
  ordered = join_order(clauses)
  for at, clause in ordered {
    invariant conditions.size == at and is_chain(conditions, names.size)
    invariant every done in 0..at { conditions[done].is_made_of(ordered[done], names) }
    invariant every name: Text { names.has(name) == is_bound(ordered[..at], name) }

    pattern = Pattern(clause.terms, clause.is_open, edit names)

    // This is most likely a misspelling, which would make the pattern rule out the wrong facts.
    if clause.is_negated and names.size > pattern.known_count { fail Rejection.unbound_variable }
    conditions.push(Condition { pattern, is_negated: clause.is_negated })
  }

  if conditions.is_empty() or conditions[0].is_negated { fail Rejection.nothing_to_match }
  Query { names, conditions }
}

// The negated clauses come last, when all of their variables are known. The others keep their order
// where they can, but one that isn't linked to those before it waits for one that is. Otherwise
// `driver ?d, tractor ?t, drives ?d ?t` would pair every driver with every tractor.
fn join_order(clauses: [Clause]) -> List<Clause> {
  claim is_permutation(result, clauses)
  claim every later in 0..result.size, earlier in 0..later {
    if result[earlier].is_negated { result[later].is_negated }
  }

  var waiting = copy clauses, ordered = List<Clause>()
  while not waiting.is_empty() {
    invariant is_permutation(ordered + waiting, clauses)
    invariant every clause in ordered, other in waiting {
      if clause.is_negated { other.is_negated }
    }

    next = waiting.find_where(clause => not clause.is_negated and clause.is_linked_to(ordered))
      else waiting.find_where(clause => not clause.is_negated)
      else 0
    ordered.push(waiting.remove(next))
  }

  ordered
}

fn Clause.is_linked_to(self, others: [Clause]) -> Bool {
  @terms.any(term => term is :variable(_) and others.any(other => other.terms.has(term)))
}
