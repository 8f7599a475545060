import ./helpers { fact }

fn Board.story(self) -> List<Text> {
  @history.between(0, @history.end).map(change => "{change.event.name} {change.fact.join(" ")}")
}

test "the history only has what changed the facts" {
  var board = Board {}
  for text in ["driver ana", "driver ana", "driver bo"] { board.publish(fact(text)) }
  board.withdraw(fact("driver ana"))
  expect board.withdraw(fact("driver ana")) fails :no_such_fact

  expect board.story() == ["published driver ana", "published driver bo", "withdrawn driver ana"]
  expect board.snapshot() == Snapshot { facts: [fact("driver bo")], position: 3 }
}
