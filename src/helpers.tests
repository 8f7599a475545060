import ./facts { Fact }
import ./protocol

pub fn fact(text: Str) -> Fact { Fact(text.words().list()) }

// Every fact fits this.
pub const everything = protocol.parse_query("_ *")
