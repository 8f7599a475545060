import ./helpers { fact }

// `hitched ?tractor ?trailer _`, after a pattern that has found ?driver and ?tractor.
fn hitched() -> Pattern {
  var names: List<Text> = ["driver", "tractor"]
  Pattern(
    [:word("hitched"), :variable("tractor"), :variable("trailer"), :anything],
    false,
    edit names,
  )
}

test "a fact has the same key as the values that it can join" {
  reading = hitched().read(fact("hitched T7 R2 bay-4")) else panic("it fits")
  expect reading.key == hitched().key(["ana", "T7"])
  expect reading.key != hitched().key(["T7", "T8"])
  expect reading.new_values == ["R2"]
}

test "a fact has to have the pattern's words, and as many" {
  words = each("parked T7 R2 bay-4", "hitched T7 R2", "hitched T7 R2 bay-4 late")
  expect hitched().read(fact(words)) is none
}

test "a variable that appears twice needs the same word twice" {
  var names = List<Text>()
  twice = Pattern([:variable("x"), :variable("y"), :variable("x")], false, edit names)
  expect names == ["x", "y"]
  expect twice.read(fact("a b a"))?.new_values == ["a", "b"]
  expect twice.read(fact("a b b")) is none
}
