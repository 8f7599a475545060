// A fact is a few words, such as `hitched T7 R2`. The broker gives them no meaning of its own.

// It's frozen so that everything that remembers a fact shares one copy.
pub type Fact = Frozen<List<Text>>

// The facts after one of them has been added or removed.
pub spec fn after(before: SpecSet<Fact>, fact: Fact, is_present: Bool) -> SpecSet<Fact> {
  if is_present { before.with_key(fact) } else { before.without(fact) }
}

// The facts that are there on either side of that change.
pub spec fn before_or_after(before: SpecSet<Fact>, fact: Fact, is_present: Bool) -> SpecSet<Fact> {
  if is_present { before.with_key(fact) } else { before }
}

// Whether these facts are sorted by their words, and all different.
pub spec fn are_in_order(list: [Fact]) -> Bool {
  every later in 0..list.size, earlier in 0..later { list[earlier] < list[later] }
}
