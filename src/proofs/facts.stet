// Why a fact's pieces give back its words, and sort as they do.
part of facts

proof fn holds_its_text(piece: Piece, text: [u8]) {
  require holds(piece, text)
  claim text_of(piece) == text
  decreases text.size

  if piece.next is some(next) { holds_its_text(next, text[piece_size..]) }
}

proof fn holds_once(a: Piece, b: Piece, text: [u8]) {
  require holds(a, text), holds(b, text)
  claim a == b
  decreases text.size

  if a.next is some(x) and b.next is some(y) { holds_once(x, y, text[piece_size..]) }
}

proof fn splits_back(words: [[u8]]) {
  require are_plain(words)
  claim spelled(words).word_list() == words
  claim ([' '] + spelled(words)).word_list() == words
  decreases words.size

  if words.first() is some(first) { splits_back(words[1..]) }
}

proof fn last_space_is_spare(words: [[u8]]) {
  require are_plain(words)

  spec shown = spelled(words)[..max(spelled(words).size - 1, 0)]
  claim shown.word_list() == words and ([' '] + shown).word_list() == words
  claim is_utf8(shown)

  decreases words.size

  spelled_in_ascii(words)
  if words.size > 1 {
    last_space_is_spare(words[1..])
    rest = spelled(words[1..])
    prove shown == words[0] + [' '] + rest[..rest.size - 1]
  }
}

proof fn word_order(a: [u8], x: [u8], b: [u8], y: [u8]) {
  require every byte in a + b { byte > ' ' }
  claim (a + [' '] + x).less(b + [' '] + y) == if a == b { x.less(y) } else { a.less(b) }
  decreases a.size

  if a.size > 0 and b.size > 0 { word_order(a[1..], x, b[1..], y) }
}

proof fn keeps_order(a: [[u8]], b: [[u8]]) {
  require are_plain(a), are_plain(b)
  claim spelled(a).less(spelled(b)) == (a < b)
  decreases a.size

  if a.size > 0 and b.size > 0 {
    keeps_order(a[1..], b[1..])
    word_order(a[0], spelled(a[1..]), b[0], spelled(b[1..]))
  }
}

proof fn reads_back(fact: Fact) {
  claim are_plain(fact.words()) and holds(fact.first, spelled(fact.words()))
  claim text_of(fact.first) == spelled(fact.words())
    and spelled(fact.words()).size <= Size.max_items()
  claim text_of(fact.first).word_list() == fact.words()
  claim is_utf8(text_of(fact.first))

  holds_its_text(fact.first, spelled(fact.words()))
  spelled_in_ascii(fact.words())
}

proof fn spelled_in_ascii(words: [[u8]]) {
  require are_plain(words)

  claim every byte in spelled(words) { byte < 128 }

  decreases words.size

  if words.size > 0 { spelled_in_ascii(words[1..]) }
}
