import ./helpers { fact }

test "the latest changes are given in order, and older ones are refused" {
  changes = List.filled_by(5, n => Change { event: :published, fact: fact("driver D{n}") })
  var history = History(3)
  for change in changes { history.add(change) }

  from = each(0..=5)
  to = each(from..=5)
  if from < 2 {
    expect history.between(from, to) fails FellBehind {}
  } else {
    expect history.between(from, to) == changes[from..to]
  }
}

test "the memory that it needs is that of the changes that it still has" {
  changes = List.filled_by(9, n => {
    Change {
      event: Event.all[n % 3],
      fact: fact("driver {"x".repeat(64)} {"y".repeat(1 + 7 * n)}"),
    }
  })

  var history = History(5), fresh = History(5)
  for change in changes { history.add(change) }
  history.forget_oldest()
  for change in changes[5..] { fresh.add(change) }
  expect history.bytes_needed == fresh.bytes_needed
}
