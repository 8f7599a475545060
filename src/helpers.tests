import ./facts { Fact }

pub fn fact(text: Str) -> Fact { Frozen.of(text.words().map(word => "{word}")) }
