import ./helpers { fact }

test "the latest changes are given in order, and older ones are refused" {
  changes = List.filled_by(5, n => Change { event: :published, fact: fact("driver D{n}") })
  var history = History(3)
  for change in changes { history.add(change) }

  from = each(0..=5)
  to = each(from..=5)
  if from < 2 {
    expect history.between(from, to) fails FellBehind {}
  } else {
    expect history.between(from, to) == changes[from..to]
  }
}
