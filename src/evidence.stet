// Remembers the facts that fit one pattern, arranged so that a join needs no search.
import ./facts { Fact }
import ./index { Index }
import ./patterns { JoinKey, Pattern, Reading, Values }

pub type Evidence {
  pub readonly pattern: Pattern,
  // Facts that differ only where the pattern has `_` or `*` give the same reading.
  sources: Index<Reading, Fact> = Index(),
  readings: Index<JoinKey, Values> = Index(),
  // The facts that it has been given and hasn't lost, whether or not they fit. A subscription
  // starts with just those that fit one of its patterns, so this may not be every current fact.
  pub readonly facts: ProofOnly<SpecSet<Fact>> = proof_only(SpecSet<Fact>()),
}
  claim every reading: Reading, fact: Fact {
    @sources.has(reading, fact) == (@facts.has(fact) and @pattern.reads_as(fact, reading))
  }
  claim every reading: Reading {
    @readings.has(reading.key, reading.new_values) == @sources.has_key(reading)
  }

pub fn Evidence.new(take pattern: Pattern) -> Evidence {
  claim identical(result.pattern, pattern) and identical(result.facts, SpecSet<Fact>())

  Evidence { pattern }
}

// Whether some current fact gives this reading.
pub fn Evidence.has(self, reading: Reading) -> Bool {
  claim every values: Values {
    if @pattern.agrees(values, reading) { result == @pattern.is_found(values, @facts) }
  }

  @readings.has(reading.key, reading.new_values)
}

// Returns each way that the current facts can fill in the new variables, for values with this key.
pub fn Evidence.new_values(self, key: JoinKey) -> List<Values> {
  claim every new_values: Values { result.has(new_values) == @has(Reading { key, new_values }) }
  claim every new_values in result {
    @pattern.known_count + new_values.size == @pattern.variable_count()
  }

  @readings.items(key)
}

// Adds or removes a fact. If that gives a reading its first fact or takes its last, returns it.
pub fn Evidence.set(edit self, fact: Fact, is_present: Bool) -> Reading? {
  claim identical(@pattern, old @pattern)
  claim identical(@facts, facts.after(old @facts, fact, is_present))
  claim every values: Values {
    if values.size == @pattern.variable_count() {
      @pattern.is_found(values, @facts)
        == if result is some(reading) and @pattern.agrees(values, reading) {
          is_present
        } else {
          @pattern.is_found(values, old @facts)
        }
    }
  }

  claim if result is some(reading) {
    @pattern.reads_as(fact, reading) and (old @facts).has(fact) != is_present
  }

  claim if result is some(reading) {
    @pattern.known_count + reading.new_values.size == @pattern.variable_count()
  }

  @facts = proof_only(facts.after(@facts, fact, is_present))
  reading = try @pattern.read(fact)
  was_given = @sources.has_key(reading)
  @sources.set(reading, fact, is_present)
  if @sources.has_key(reading) == was_given { return none }

  @readings.set(reading.key, reading.new_values, is_present)
  reading
}
