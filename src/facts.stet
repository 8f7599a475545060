// A fact is a few words, such as `hitched T7 R2`. The broker gives them no meaning of its own.
//
// A page of memory only holds blocks of one size, and is in use until the last of them goes. So a
// fact's text is kept in pieces that are all the same size, and any fact can use the room that any
// other has left.
part proofs/facts

// A piece takes this much memory, and so does a node of SortedFacts.
pub const block_size = 80

// A block also has the count of its owners, the link to the next piece, and a byte for the size.
const piece_overhead = 8 + 8 + 1
const piece_size = block_size - piece_overhead

// The protocol refuses a larger fact.
pub const max_words = 16
pub const max_word_size = 64
const max_pieces = (max_words * (max_word_size + 1)).ceil_div(piece_size)

// It's frozen so that everything that remembers a fact shares one copy.
pub type Fact { first: Frozen<Piece> }
  claim @is_packed()

type Piece { next: Frozen<Piece>?, size: u8, bytes: [u8; piece_size] } where size <= piece_size

pub spec fn Fact.words(self) -> [[u8]] {
  opaque
  text_of(@first).word_list()
}

spec fn Fact.is_packed(self) -> Bool {
  opaque
  are_plain(@words())
    and holds(@first, spelled(@words()))
    and spelled(@words()).size <= Size.max_items()
}

spec fn are_plain(words: [[u8]]) -> Bool {
  every word in words {
    word.size > 0 and every byte in word { '!' <= byte <= '~' }
  }
}

// This is how a fact is stored. A space follows each word, even the last, and sorts before any byte
// of a word. So these texts sort as their words do.
spec fn spelled(words: [[u8]]) -> [u8] {
  first = words.first() else return []
  first + [' '] + spelled(words[1..])
}

spec fn text_of(piece: Piece) -> [u8] {
  piece.bytes[..piece.size] + if piece.next is some(next) { text_of(next) } else { [] }
}

// There's only one way to hold a text, so facts with the same words are equal.
spec fn holds(piece: Piece, text: [u8]) -> Bool {
  piece.size == min(text.size, piece_size)
    and (every at in 0..piece_size { piece.bytes[at] == (text.get(at) else 0) })
    and match piece.next {
      none => text.size <= piece_size
      some(next) => text.size > piece_size and holds(next, text[piece_size..])
    }
}

pub fn is_plain(word: Str) -> Bool { word.size > 0 and word.bytes.all(byte => byte is '!'..='~') }

pub fn Fact.new(words: [Str]) -> Fact {
  proved require are_plain(words)

  claim result.words() == words

  var text = List<u8>()
  text.reserve(words.sum(word => word.size + 1))
  for at, word in words {
    invariant text + spelled(words[at..]) == spelled(words)

    text.extend(word)
    text.push(' ')
  }

  first = pack(text)
  proof holds_its_text(first, text)
  proof splits_back(words)
  Fact { first }
}

fn pack(text: [u8]) -> Frozen<Piece> {
  claim holds(result, text)
  claim terminates

  size = min(text.size, piece_size)
  var bytes = [u8(0); piece_size]
  bytes[..size].copy_from(text[..size])

  // allow(deep-input): A line has at most 4,096 bytes.
  next: Frozen<Piece>? = if text.size > piece_size { pack(text[piece_size..]) } else { none }
  Frozen.of(Piece { next, size: u8(size), bytes })
}

// Calls `use` with the stored text, which only has to be copied if it's in several pieces.
inline fn Fact.read_text<R: Owned>(self, use: fn([u8]) -> R) -> R {
  if @first.next is none { return use(@first.bytes[..@first.size]) }
  use(@joined_pieces())
}

fn Fact.joined_pieces(self) -> List<u8> {
  claim result == text_of(@first)
  claim never panics
  claim terminates

  proof reads_back(self)
  var text = List<u8>(), piece: read Piece = @first
  text.reserve(max_pieces * piece_size)
  loop {
    invariant text + text_of(piece) == spelled(@words())
    invariant holds(piece, text_of(piece))
    decreases text_of(piece).size

    text.extend(piece.bytes[..piece.size])
    next = piece.next else return text
    piece = next
  }
}

// The words, with spaces between them. This drops the stored text's last space, if it has any
// words.
pub fn Fact.text(self) -> Text {
  claim result.word_list() == @words()
  claim never panics
  claim terminates

  proof reads_back(self)
  proof last_space_is_spare(@words())
  @read_text(text => text[..max(text.size - 1, 0)].utf8_lossy())
}

pub fn Fact.piece_count(self) -> Int {
  var count = 1, piece: read Piece = @first
  while piece.next is some(next) {
    count += 1
    piece = next
  }

  count
}

pub fn Fact.word(self, place: Size) -> Text {
  claim place < @words().size and result == @words()[place]

  @text().words().list()[place]
}

pub fn Fact.begins_with(self, word: Str) -> Bool {
  claim result == (@words().first() == word)

  @may_begin_with(word) and @text().words().first() == word
}

// This is a quick way to pass over most facts.
pub fn Fact.may_begin_with(self, word: Str) -> Bool {
  claim if @words().first() == word { result }

  word.size > piece_size or @first.bytes.starts_with(word)
}

pub fn Fact.has_after_first(self, word: Str) -> Bool {
  claim result == any at in 1..@words().size { @words()[at] == word }

  @read_text(
    text => text.contains(word)
      and text.words().list().find_last_where(each => each == word) is some(at)
      and at > 0
  )
}

// Facts are sorted word by word, and words by their bytes.
pub fn is_before(a: Fact, b: Fact) -> Bool {
  claim result == (a.words() < b.words())

  proof keeps_order(a.words(), b.words())
  is_less(a.first, b.first, proof_only(spelled(a.words())), proof_only(spelled(b.words())))
}

// `x` and `y` are the texts that the pieces hold.
fn is_less(a: Piece, b: Piece, x: ProofOnly<List<u8>>, y: ProofOnly<List<u8>>) -> Bool {
  proved require holds(a, x) and holds(b, y)

  claim result == x.less(y)

  (left, right) = (a.bytes[..a.size], b.bytes[..b.size])
  spec shorter = min(a.size, b.size)
  proof {
    if x[..shorter] == y[..shorter] {
      less_past(x, y, shorter)
      less_past(left, right, shorter)
    } else {
      less_before(x, y, shorter)
      less_before(left, right, shorter)
    }
  }

  if left != right { return left < right }
  later = b.next else return false
  earlier = a.next else return true
  is_less(earlier, later, proof_only(x[piece_size..]), proof_only(y[piece_size..]))
}

// **Same.** A fact is nothing but its words.
pub proof fn words_decide(a: Fact, b: Fact) {
  claim (a.words() == b.words()) == (a == b)

  if a.words() == b.words() { holds_once(a.first, b.first, spelled(a.words())) }
}

// The facts after one of them has been added or removed.
pub spec fn after(before: SpecSet<Fact>, fact: Fact, is_present: Bool) -> SpecSet<Fact> {
  if is_present { before.with_key(fact) } else { before.without(fact) }
}

// The facts that are there on either side of that change.
pub spec fn before_or_after(before: SpecSet<Fact>, fact: Fact, is_present: Bool) -> SpecSet<Fact> {
  if is_present { before.with_key(fact) } else { before }
}

// Whether these facts are sorted by their words, and all different.
pub spec fn are_in_order(list: [Fact]) -> Bool {
  every later in 0..list.size, earlier in 0..later { list[earlier].words() < list[later].words() }
}
