import ./helpers { fact }
import ./protocol

fn matcher_for(query: Str, limit: Size = 100) -> Matcher {
  Matcher(protocol.parse_query(query), limit)
}

// Returns the difference, with + before a match that formed and - before one that broke.
fn Matcher.set(edit self, text: Str, is_present: Bool) -> Text {
  difference = @update(fact(text), is_present)
  broken = difference.broken.map(values => "-{values.join(",")}")
  formed = difference.formed.map(values => "+{values.join(",")}")
  (broken + formed).sorted().join(" ")
}

test "a match forms with its last fact, and breaks with the first that's lost" {
  var matcher = matcher_for("driver ?d, assigned ?d ?t, tractor ?t ok, not hold ?t _")
  expect matcher.set("tractor T7 ok", true) == ""
  expect matcher.set("driver ana", true) == ""
  expect matcher.set("assigned ana T8", true) == ""
  expect matcher.set("assigned ana T7", true) == "+ana,T7"
  expect matcher.set("hold T7 brakes", true) == "-ana,T7"
  expect matcher.set("hold T7 brakes", false) == "+ana,T7"
  expect matcher.set("driver ana", false) == "-ana,T7"
  expect matcher.set("tractor T7 ok", false) == ""
}

test "one fact can fill several patterns" {
  var matcher = matcher_for("tows ?a ?b, tows ?b ?c")
  expect matcher.set("tows x x", true) == "+x,x,x"
  expect matcher.set("tows x y", true) == "+x,x,y"
  expect matcher.set("tows x x", false) == "-x,x,x -x,x,y"
}

test "one fact can form one match and break another" {
  var matcher = matcher_for("behind ?a ?b, not behind ?b _")
  expect matcher.set("behind T1 T2", true) == "+T1,T2"
  expect matcher.set("behind T2 T3", true) == "+T2,T3 -T1,T2"

  // A fact that rules out its own match causes nothing, even for a moment.
  expect matcher.set("behind T9 T9", true) == ""
  expect matcher.set("behind T9 T9", false) == ""
}

test "a query with no variables has one match or none" {
  var matcher = matcher_for("bridge open, not storm _")
  expect matcher.set("bridge open", true) == "+"
  expect matcher.set("storm north", true) == "-"
}

test "it gives up just past its limit, whether or not the combinations are complete" {
  var matcher = matcher_for("driver ?d, tractor ?t{each("", ", never", ", not held _")}", limit: 4)
  for text in ["held all", "driver a", "driver b", "tractor 1", "tractor 2"] {
    _ = matcher.set(text, true)
  }

  for is_present in [false, true] { _ = matcher.set("driver a", is_present) }

  expect matcher.set(each("driver c", "tractor 3"), true) fails TooManyMatches {}
  expect matcher.has_given_up
}

test "patterns that are only linked by a later one aren't paired up first" {
  var matcher = matcher_for("driver ?d, tractor ?t, drives ?d ?t", limit: 10)
  for n in 0..10 {
    expect matcher.set("driver D{n}", true) == "" and matcher.set("tractor T{n}", true) == ""
    expect matcher.set("drives D{n} T{n}", true) == "+D{n},T{n}"
  }
}
