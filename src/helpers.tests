import ./facts { Fact }
import ./history { History }
import ./protocol

pub fn fact(text: Str) -> Fact { Fact(text.words().list()) }

// Every fact fits this.
pub const everything = protocol.parse_query("_ *")

// Every change so far, as in "published driver ana".
pub fn story(of: History) -> List<Text> {
  of.between(0, of.end).map(change => "{change.event.name} {change.fact.text()}")
}
