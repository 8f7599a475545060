import ./helpers { fact }

// The step `WORD ?tractor LAST`, after one that has found ?tractor.
fn step(word: Str, last: patterns.Term, is_negated: Bool) -> Join {
  var names: List<Text> = ["tractor"]
  Join(Pattern([:word(word), :variable("tractor"), last], false, edit names), is_negated)
}

fn updates(values: Str, passes: Bool) -> Updates {
  Map.of_pairs([(values.words().map(word => "{word}"), passes)])
}

test "a partial match is joined to facts that came before it and after it" {
  var join = step("hitched", :variable("trailer"), false)
  expect join.update(fact("hitched T7 R1"), true, Updates(), 9).is_empty()
  expect join.update(fact("tractor T7"), true, updates("T7", true), 9) == updates("T7 R1", true)
  expect join.update(fact("hitched T7 R2"), true, Updates(), 9) == updates("T7 R2", true)
  expect join.update(fact("hitched T8 R3"), true, Updates(), 9).is_empty()
  expect join.update(fact("hitched T7 R1"), false, Updates(), 9) == updates("T7 R1", false)
  expect join.update(fact("tractor T7"), false, updates("T7", false), 9) == updates("T7 R2", false)
}

test "a negated step holds a partial match back until the last hold is gone" {
  var join = step("hold", :anything, true)
  expect join.update(fact("tractor T7"), true, updates("T7", true), 9) == updates("T7", true)
  expect join.update(fact("hold T7 brakes"), true, Updates(), 9) == updates("T7", false)
  expect join.update(fact("hold T7 lights"), true, Updates(), 9).is_empty()
  expect join.update(fact("hold T7 brakes"), false, Updates(), 9).is_empty()
  expect join.update(fact("hold T7 lights"), false, Updates(), 9) == updates("T7", true)
}

test "a step gives up when its combinations pass the limit" {
  var join = step("hitched", :variable("trailer"), false)
  for trailer in 0..3 {
    _ = join.update(fact("hitched T7 R{trailer}"), true, Updates(), 2)
  }

  expect join.update(fact("tractor T7"), true, updates("T7", true), 2) fails TooManyMatches {}
}
