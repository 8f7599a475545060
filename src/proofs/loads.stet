// Why a load can be judged by just the facts that concern it.
part of loads

proof fn other_facts_are_ignored(query: Query, values: Values, a: SpecSet<Fact>, b: SpecSet<Fact>) {
  require every fact: Fact {
    if query.depends_on(values, fact) { a.has(fact) == b.has(fact) }
  }

  claim query.is_satisfied(values, a) == query.is_satisfied(values, b)
}

proof fn more_facts_are_over_too(
  query: Query,
  limit: Int,
  fewer: SpecSet<Fact>,
  more: SpecSet<Fact>,
) {
  require query.is_over(limit, fewer)
  require every fact: Fact {
    if fewer.has(fact) { more.has(fact) }
  }

  claim query.is_over(limit, more)

  prove every count: Int, values: Values {
    if query.is_combination(count, values, fewer) { query.is_combination(count, values, more) }
  }
}
