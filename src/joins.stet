// One step of a subscription. It keeps the partial matches of the steps before it, and passes on
// those that its own pattern extends or, if it's negated, those that no fact rules out.
import ./evidence { Evidence }
import ./facts { Fact }
import ./index { Index }
import ./patterns { JoinKey, Pattern, Reading, Values }

// Says for some values whether they now pass a step. All others are as they were.
pub type Updates = Map<Values, Bool>

// A step has more combinations than the limit that it was given.
pub data TooManyMatches {}

pub type Join {
  pub readonly evidence: Evidence,
  pub readonly is_negated: Bool,
  partials: Index<JoinKey, Values> = Index(),
  partial_count: Int = 0,
  // The same partial matches, as a set whose size a proof can use.
  pub readonly counted: ProofOnly<SpecSet<Values>> = proof_only(SpecSet<Values>()),
}
  claim @partial_count == @counted.size()
  claim every partial: Values { @counted.has(partial) == @has_partial(partial) }
  claim not @is_negated or @evidence.pattern.variable_count() == @evidence.pattern.known_count
  claim every key: JoinKey, partial: Values {
    if @partials.has(key, partial) {
      partial.size == @evidence.pattern.known_count and key == @evidence.pattern.key(partial)
    }
  }

pub fn Join.new(take pattern: Pattern, is_negated: Bool) -> Join {
  require not is_negated or pattern.variable_count() == pattern.known_count

  claim identical(result.evidence.pattern, pattern) and result.is_negated == is_negated
  claim identical(result.evidence.facts, SpecSet<Fact>())
  claim every values: Values { not result.has_partial(values) }
  claim result.counted.size() == 0

  Join { evidence: Evidence(pattern), is_negated }
}

pub spec fn Join.has_partial(self, partial: Values) -> Bool {
  partial.size == @evidence.pattern.known_count
    and @partials.has(@evidence.pattern.key(partial), partial)
}

// Whether the facts meet this step's condition, given these values.
pub spec fn Join.allows(self, values: Values) -> Bool {
  @evidence.pattern.is_found(values, @evidence.facts) != @is_negated
}

pub spec fn Join.passes(self, values: Values) -> Bool {
  values.size == @evidence.pattern.variable_count()
    and @has_partial(values[..@evidence.pattern.known_count])
    and @allows(values)
}

// Whether these values are a partial match before an update, or one that the update is about.
pub spec fn Join.may_reach(self, partial: Values, inputs: Updates) -> Bool {
  @has_partial(partial) or inputs.has(partial)
}

// Whether they extend such a partial match, by one of these facts unless the step is negated.
pub spec fn Join.may_pass(self, values: Values, inputs: Updates, seen: SpecSet<Fact>) -> Bool {
  values.size == @evidence.pattern.variable_count()
    and @may_reach(values[..@evidence.pattern.known_count], inputs)
    and (@is_negated or @evidence.pattern.is_found(values, seen))
}

// Takes in a fact's arrival or removal, and what that did to the previous step. Returns what it
// does to this one. After a failure the Join is of no further use.
pub fn Join.update(
  edit self,
  fact: Fact,
  is_present: Bool,
  inputs: Updates,
  limit: Size,
) -> Updates {
  proved require every partial, _ in inputs { partial.size == @evidence.pattern.known_count }

  claim identical(@evidence.pattern, old @evidence.pattern) and @is_negated == old @is_negated
  claim identical(@evidence.facts, facts.after(old @evidence.facts, fact, is_present))
  claim if succeeds {
    every partial: Values {
      @has_partial(partial) == (inputs.get(partial) else (old self).has_partial(partial))
    }
  }

  claim if succeeds {
    every values: Values {
      @passes(values) == (result.get(values) else (old self).passes(values))
    }
  }

  claim if succeeds {
    every values, _ in result { values.size == @evidence.pattern.variable_count() }
  }

  // What it passes on, and what it counts against the limit, are real combinations.
  spec seen = facts.before_or_after(old @evidence.facts, fact, is_present)
  claim if succeeds and (old @counted).size() <= limit { @counted.size() <= limit }
  claim if succeeds {
    every values, _ in result { (old self).may_pass(values, inputs, seen) }
  }

  claim if fails {
    any crowd: SpecSet<Values> {
      crowd.size() > limit
        and ((every values: Values {
          if crowd.has(values) { (old self).may_reach(values, inputs) }
        })
          or (every values: Values {
            if crowd.has(values) { (old self).may_pass(values, inputs, seen) }
          }))
    }
  }

  var outputs = Updates()
  if @evidence.set(fact, is_present) is some(reading) {
    record(edit outputs, @partials_joined_to(reading), is_present != @is_negated)
  }

  for partial, is_partial in inputs {
    invariant if (old @counted).size() <= limit { @partial_count <= limit }
    invariant every values, _ in outputs { (old self).may_pass(values, inputs, seen) }

    if not @set_partial(partial, is_partial) { continue }
    record(edit outputs, @extensions(partial), is_partial)

    // This is checked as the outputs grow, since one fact can multiply them beyond any memory.
    if outputs.size > limit or @partial_count > limit {
      spec crowd = if outputs.size > limit { SpecSet.of(outputs.keys()) } else { @counted }
      prove crowd.size() > limit
      fail TooManyMatches {}
    }
  }

  outputs
}

// Adds or removes a partial match, and returns whether that changed anything.
pub fn Join.set_partial(edit self, partial: Values, is_present: Bool) -> Bool {
  proved require partial.size == @evidence.pattern.known_count

  claim identical(@evidence, old @evidence) and @is_negated == old @is_negated
  claim result == ((old self).has_partial(partial) != is_present)
  claim every other: Values {
    @has_partial(other) == if other == partial { is_present } else { (old self).has_partial(other) }
  }

  key = @evidence.pattern.key(partial)
  if @partials.has(key, partial) == is_present { return false }
  @partials.set(key, partial, is_present)
  @counted =
    proof_only(if is_present { @counted.with_key(partial) } else { @counted.without(partial) })
  @partial_count += if is_present { 1 } else { -1 }
  true
}

// Returns the values that begin with `partial` and meet this step's condition.
fn Join.extensions(self, partial: Values) -> List<Values> {
  proved require partial.size == @evidence.pattern.known_count

  claim every values: Values {
    result.has(values)
      == (values.size == @evidence.pattern.variable_count()
        and values[..partial.size] == partial
        and @allows(values))
  }

  key = @evidence.pattern.key(partial)
  if @is_negated {
    return if @evidence.has(Reading { key, new_values: [] }) { [] } else { [partial] }
  }

  @evidence.new_values(key).map(new_values => partial + new_values)
}

// Returns the values that a fact with this reading makes from the partial matches.
fn Join.partials_joined_to(self, reading: Reading) -> List<Values> {
  proved require @evidence.pattern.known_count + reading.new_values.size
    == @evidence.pattern.variable_count()

  claim every values: Values {
    result.has(values)
      == (@evidence.pattern.agrees(values, reading)
        and @has_partial(values[..@evidence.pattern.known_count]))
  }

  @partials.items(reading.key).map(partial => partial + reading.new_values)
}

fn record(edit updates: Updates, take changed: List<Values>, passes: Bool) {
  claim every values: Values {
    updates.get(values)
      == if (old changed).has(values) { some(passes) } else { (old updates).get(values) }
  }

  for values in take changed { updates.put(values, passes) }
}
