import ./helpers { fact }

fn Subscriptions.subscribe(edit self, name: Str, query: Str, limit: Size = 100) {
  @add(name, Matcher(protocol.parse_query(query), limit), _ => panic("there are no facts yet"))
}

// Returns what's announced when this fact is published.
fn Subscriptions.hear(edit self, text: Str) -> Text {
  var lines = ""
  @follow(Change { event: :published, fact: fact(text) }, line => lines.add(line))
  lines
}

test "a change is announced by subscription, with withdrawals first and each kind sorted" {
  var client = Subscriptions {}
  client.subscribe("front", "behind ?a ?b, not behind ?b _")
  client.subscribe("all", "behind _ ?b")
  for text in ["behind T4 T2", "behind T1 T2"] { _ = client.hear(text) }

  expect client.hear("behind T2 T3").lines() == [
    "UNMATCH front a=T1 b=T2 because published behind T2 T3",
    "UNMATCH front a=T4 b=T2 because published behind T2 T3",
    "MATCH front a=T2 b=T3",
    "MATCH all b=T3",
  ]
}

test "a subscription that grows too large is ended, and the others go on" {
  var client = Subscriptions {}
  client.subscribe("pairs", "driver ?a, driver ?b", limit: 3)
  client.subscribe("drivers", "driver ?d")
  _ = client.hear("driver ana")

  expect client.hear("driver bo") == "ENDED pairs too-many-matches\nMATCH drivers d=bo\n"
  expect client.hear("driver cy") == "MATCH drivers d=cy\n"
  expect client.remove("pairs") fails :no_such_subscription
}

test "names are unique, and a connection has at most 64" {
  var client = Subscriptions {}
  for n in 0..64 { client.subscribe("s{n}", "driver ?d") }
  expect client.check_can_add("s0") fails :name_in_use
  expect client.check_can_add("more") fails :too_many_subscriptions

  client.remove("s0")
  client.subscribe("s0", "tractor ?t")
  expect client.hear("tractor T7") == "MATCH s0 t=T7\n"
}
