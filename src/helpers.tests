import ./facts { Fact }
import ./protocol

pub fn fact(text: Str) -> Fact { Frozen.of(text.words().map(word => "{word}")) }

// Every fact fits this.
pub const everything = protocol.parse_query("_ *")
