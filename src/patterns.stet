// A pattern, such as `hitched ?tractor ?trailer`, and how a fact is joined to the values that the
// patterns before it have found.
import ./facts { Fact }

// One word of a pattern, as it was written.
pub type Term = word(Text) | variable(Text) | anything

// The meaning of a pattern as it was written: it spells this fact, if each of `names` stands for
// the word at the same place in `values`. An open pattern has `*` after its terms.
pub spec fn spells(
  terms: [Term],
  is_open: Bool,
  names: [Text],
  values: [Text],
  fact: Fact,
) -> Bool {
  (if is_open { fact.words().size >= terms.size } else { fact.words().size == terms.size })
    and every place, term in terms {
      match term {
        :word(word) => fact.words()[place] == word
        :variable(name) => any at in 0..names.size {
          names[at] == name and at < values.size and values[at] == fact.words()[place]
        }
        :anything => true
      }
    }
}

pub spec fn are_distinct(names: [Text]) -> Bool {
  every a in 0..names.size, b in 0..a { names[a] != names[b] }
}

// A Term whose variable has been given a number.
type Slot = word(Text) | variable(Size) | anything

// A word for each variable, in the order of their numbers.
pub type Values = List<Text>

// Like Values, but a variable that has none, or is past the end, may be any word.
pub type Choice = List<Text?>

// Whether the values have each chosen word. They may be those of just the first patterns.
pub spec fn has_chosen_words(values: Values, choice: Choice) -> Bool {
  every at, word in choice { word is none or values.get(at) == word }
}

// Whether they also have a word for each variable that the choice leaves open, and no more.
pub fn completes_choice(values: Values, choice: Choice) -> Bool {
  values.size == choice.size and every at, word in choice { word is none or word == values[at] }
}

// A word for each place in a pattern where a known variable stands, and "" for the other places. A
// fact can only be joined to values that have the same key.
pub type JoinKey = List<Text>

// What a fact says about a pattern's variables: the words that the known ones need, and the words
// that it gives to the new ones.
pub data Reading { key: JoinKey, new_values: Values }

pub type Pattern {
  slots: List<Slot>,
  is_open: Bool,                   // Whether a fact may have further words.
  pub readonly known_count: Size,  // Variables with lower numbers come from earlier patterns.
  new_places: List<Size>,          // Where each of the others first appears.
}
  claim every slot in @slots {
    if slot is :variable(number) { number < @known_count + @new_places.size }
  }
  claim every index, place in @new_places {
    place < @slots.size and @slots[place] is :variable(number) and number == @known_count + index
  }

// `names` has the variables of the patterns before this one, and this one's new ones are added.
pub fn Pattern.new(terms: [Term], is_open: Bool, edit names: List<Text>) -> Pattern {
  claim result.known_count == old names.size and result.variable_count() == names.size
  claim result.is_numbering_of(terms, is_open, names)
  claim (old names).is_prefix_of(names)
  claim if are_distinct(old names) { are_distinct(names) }
  claim every name: Text {
    names.has(name) == ((old names).has(name) or terms.has(:variable(name)))
  }

  claim (names.size == old names.size) == every term in terms {
    if term is :variable(name) { (old names).has(name) }
  }

  known_count = names.size
  var slots = List<Slot>(), new_places = List<Size>()
  for place, term in terms {
    match term {
      :word(word) => slots.push(:word(word))
      :anything => slots.push(:anything)
      :variable(name) => {
        number = names.find(name) else names.size
        if number == names.size {
          names.push(name)
          new_places.push(place)
        }

        slots.push(:variable(number))
      }
    }
  }

  Pattern { slots, is_open, known_count, new_places }
}

// Whether this has the same words and blanks as `terms`, and each variable's place in `names`.
pub spec fn Pattern.is_numbering_of(self, terms: [Term], is_open: Bool, names: [Text]) -> Bool {
  @slots.size == terms.size and @is_open == is_open and every place, slot in @slots {
    match slot {
      :word(word) => terms[place] == :word(word)
      :variable(number) => number < names.size and terms[place] == :variable(names[number])
      :anything => terms[place] == :anything
    }
  }
}

// The number of variables in this pattern and those before it.
pub fn Pattern.variable_count(self) -> Int { @known_count + @new_places.size }

// The meaning of a pattern: with these values for its variables, it spells this fact.
pub spec fn Pattern.describes(self, values: [Text], fact: Fact) -> Bool {
  (if @is_open { fact.words().size >= @slots.size } else { fact.words().size == @slots.size })
    and every place, slot in @slots {
      match slot {
        :word(word) => fact.words()[place] == word
        :variable(number) => number < values.size and fact.words()[place] == values[number]
        :anything => true
      }
    }
}

pub spec fn Pattern.is_found(self, values: [Text], current: SpecSet<Fact>) -> Bool {
  any fact: Fact { current.has(fact) and @describes(values, fact) }
}

pub proof fn later_values_are_ignored(pattern: Pattern, values: Values, current: SpecSet<Fact>) {
  require pattern.variable_count() <= values.size

  claim pattern.is_found(values[..pattern.variable_count()], current)
    == pattern.is_found(values, current)
}

// Whether these are values that a fact with this reading would be joined into.
pub spec fn Pattern.agrees(self, values: Values, reading: Reading) -> Bool {
  values.size == @variable_count()
    and reading.key == @key(values)
    and reading.new_values == values[@known_count..]
}

pub fn Pattern.key(self, values: [Text]) -> JoinKey {
  require values.size >= @known_count

  @slots.map(slot => if slot is :variable(number) and number < @known_count {
    values[number]
  } else {
    ""
  })
}

// Returns false if the pattern can't describe this fact while its variables have the chosen words.
pub fn Pattern.may_describe(self, choice: Choice, fact: Fact) -> Bool {
  claim every values: Values {
    if has_chosen_words(values, choice) and @describes(values, fact) { result }
  }

  claim if result { @is_fitted_by(fact) }
  claim never panics
  claim terminates

  is_possible = @with_fitting_words(fact, words => every place, slot in @slots {
    not (slot is :variable(number)
      and choice.get(number) is some(some(word))
      and word != words[place])
  })

  is_possible else false
}

// Whether the fact has this pattern's words, and the same word wherever a new variable is repeated.
pub spec fn Pattern.is_fitted_by(self, fact: Fact) -> Bool {
  words = fact.words()
  (if @is_open { words.size >= @slots.size } else { words.size == @slots.size })
    and every place, slot in @slots {
      match slot {
        :word(word) => words[place] == word
        :variable(number) =>
          number < @known_count or words[place] == words[@new_places[number - @known_count]]
        :anything => true
      }
    }
}

pub spec fn Pattern.reads_as(self, fact: Fact, reading: Reading) -> Bool {
  opaque

  claim every values: Values {
    if @agrees(values, reading) { result == @describes(values, fact) }
  }

  claim if result { @known_count + reading.new_values.size == @variable_count() }

  @is_fitted_by(fact)
    and reading.key.size == @slots.size
    and (every place, slot in @slots {
      reading.key[place]
        == if slot is :variable(number) and number < @known_count {
          fact.words()[place]
        } else {
          []
        }
    })
    and reading.new_values.size == @new_places.size
    and every at, place in @new_places { reading.new_values[at] == fact.words()[place] }
}

// Returns none if the pattern can't describe this fact, whatever its variables are.
pub fn Pattern.read(self, fact: Fact) -> Reading? {
  claim (result is not none) == @is_fitted_by(fact)
  claim every reading: Reading { (result == reading) == @reads_as(fact, reading) }
  claim every values: Values {
    if values.size == @variable_count() {
      @describes(values, fact) == (result is some(reading) and @agrees(values, reading))
    }
  }

  claim if result is some(reading) { @known_count + reading.new_values.size == @variable_count() }

  @with_fitting_words(fact, words => {
    key: JoinKey = List.filled_by(@slots.size, place => {
      if @slots[place] is :variable(number) and number < @known_count { words[place] } else { "" }
    })

    Reading { key, new_values: @new_places.map(place => words[place]) }
  })
}

// Passes the fact's words to `use`, or returns none if the fact doesn't fit this pattern.
inline fn Pattern.with_fitting_words<R: Owned>(self, fact: Fact, use: fn([Str]) -> R) -> R? {
  if @rules_out_first_word(fact) { return none }
  text = fact.text()
  words = text.words().list()
  if @accepts_words(words) { some(use(words)) } else { none }
}

// This is the code for what `is_fitted_by` specifies.
fn Pattern.accepts_words(self, words: [Str]) -> Bool {
  (if @is_open { words.size >= @slots.size } else { words.size == @slots.size })
    and every place, slot in @slots {
      match slot {
        :word(word) => words[place] == word
        :variable(number) =>
          number < @known_count or words[place] == words[@new_places[number - @known_count]]
        :anything => true
      }
    }
}

// Most facts can be ruled out by their first word, without reading the rest.
fn Pattern.rules_out_first_word(self, fact: Fact) -> Bool {
  @slots.first() is some(:word(word)) and not fact.may_begin_with(word)
}
