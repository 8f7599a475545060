// What a subscription asks for: several patterns, linked by the variables that they share.
import ./facts { Fact }
import ./patterns { Pattern, Term }
import ./rejection { Rejection }

// A pattern as it was written, with or without `not`.
pub data Clause { terms: List<Term>, is_negated: Bool }

pub data Condition { pattern: Pattern, is_negated: Bool }

pub type Query {
  pub readonly names: List<Text>,            // The variables, in the order of their numbers.
  pub readonly conditions: List<Condition>,  // These are in the order that they're joined.
}
  claim is_chain(@conditions, @names.size)
  claim not @conditions.is_empty() and not @conditions[0].is_negated

// Each condition knows the variables of those before it, and a negated one adds none.
pub spec fn is_chain(conditions: [Condition], variable_count: Int) -> Bool {
  variable_count == count_before(conditions, conditions.size)
    and every at, condition in conditions {
      condition.pattern.known_count == count_before(conditions, at)
        and (not condition.is_negated
          or condition.pattern.variable_count() == condition.pattern.known_count)
    }
}

pub spec fn count_before(conditions: [Condition], at: Int) -> Int {
  if 0 < at <= conditions.size { conditions[at - 1].pattern.variable_count() } else { 0 }
}

// The meaning of a query. With these values for its variables, each plain pattern spells a current
// fact, and no negated one does.
pub spec fn Query.is_satisfied(self, values: [Text], current: SpecSet<Fact>) -> Bool {
  values.size == @names.size and every condition in @conditions {
    condition.pattern.is_found(values, current) != condition.is_negated
  }
}

// Whether this is the removal of a fact that the combination needs, or the arrival of one that
// rules it out.
pub spec fn Query.is_upset_by(self, values: [Text], fact: Fact, is_arrival: Bool) -> Bool {
  any condition in @conditions {
    condition.pattern.describes(values, fact) and condition.is_negated == is_arrival
  }
}

pub fn Query.new(clauses: [Clause]) -> Query {
  var names = List<Text>(), conditions = List<Condition>()
  for clause in join_order(clauses) {
    pattern = Pattern(clause.terms, edit names)

    // This is most likely a misspelling, which would make the pattern rule out the wrong facts.
    if clause.is_negated and names.size > pattern.known_count { fail Rejection.unbound_variable }
    conditions.push(Condition { pattern, is_negated: clause.is_negated })
  }

  if conditions.is_empty() or conditions[0].is_negated { fail Rejection.nothing_to_match }
  Query { names, conditions }
}

// The negated clauses come last, when all of their variables are known. The others keep their order
// where they can, but one that isn't linked to those before it waits for one that is. Otherwise
// `driver ?d, tractor ?t, drives ?d ?t` would pair every driver with every tractor.
fn join_order(clauses: [Clause]) -> List<Clause> {
  claim is_permutation(result, clauses)

  var waiting = copy clauses, ordered = List<Clause>()
  while not waiting.is_empty() {
    invariant is_permutation(ordered + waiting, clauses)

    next = waiting.find_where(clause => not clause.is_negated and clause.is_linked_to(ordered))
      else waiting.find_where(clause => not clause.is_negated)
      else 0
    ordered.push(waiting.remove(next))
  }

  ordered
}

fn Clause.is_linked_to(self, others: [Clause]) -> Bool {
  @terms.any(term => term is :variable(_) and others.any(other => other.terms.has(term)))
}
