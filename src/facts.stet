// A fact is a few words, such as `hitched T7 R2`. The broker gives them no meaning of its own.

// It's frozen so that everything that remembers a fact shares one copy.
pub type Fact = Frozen<List<Text>>

// Makes a fact from its words, without checking them.
pub fn of(words: [Str]) -> Fact { Frozen.of(words.map(word => "{word}")) }
