import ./helpers { fact }

// These end at, just before and just after the end of a piece.
fn long_text() -> Text {
  "{"x".repeat(each(1, 60, 61, 62, 63, 64))} {"y".repeat(each(1, 62, 64))}"
}

test "a fact gives back its words, wherever its pieces end" {
  text = "{long_text()} R2"
  kept = fact(text)
  expect kept.text() == text and kept.word(2) == "R2"
  expect kept.has_after_first("R2") and not kept.has_after_first("R")
  expect kept.begins_with(kept.word(0)) and not kept.has_after_first(kept.word(0))
}

test "facts sort word by word, wherever their pieces end" {
  start = long_text()
  in_order = ["", " #", " a", " a a", " a#", "#", "z"].map(ending => fact("{start}{ending}"))
  for a, first in in_order {
    for b, second in in_order { expect is_before(first, second) == (a < b) }
  }
}
