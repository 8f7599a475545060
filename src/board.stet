// The facts that hold now, and how they got that way. This is all that connections share.
import shared_state { SharedState, Table, Visitor }
import ./facts { Fact }
import ./history { Change, History }
import ./rejection { Rejection }

pub const max_facts = 100_000

// A subscriber that's up to date still has room to spare if every fact goes at once.
const history_capacity = 2 * max_facts

pub shared port Shared = SharedState<Board>

pub type Board {
  facts: Table<Fact, ()> = Table(),
  pub readonly history: History = History(history_capacity),
}
  claim @facts.size() <= max_facts

// The facts as they were at one position in the history.
pub data Snapshot { facts: List<Fact>, position: Int }

fn Board.visit_tables(edit self, edit visitor: Visitor) {
  @facts.visit(edit visitor)
  @history.visit_tables(edit visitor)
}

pub fn new() -> SharedState<Board> { shared_state.new(Board {}, Board.visit_tables) }

pub fn Board.has(self, fact: Fact) -> Bool { @facts.has(fact) }

pub fn Board.snapshot(self) -> Snapshot {
  Snapshot { facts: @facts.keys(), position: @history.end }
}

pub fn Board.publish(edit self, fact: Fact) {
  if @has(fact) { return }
  if @facts.size() >= max_facts { fail Rejection.too_many_facts }
  @facts.put(fact, ())
  @history.add(Change { event: :published, fact })
}

pub fn Board.withdraw(edit self, fact: Fact) {
  if not @has(fact) { fail Rejection.no_such_fact }
  @facts.remove(fact)
  @history.add(Change { event: :withdrawn, fact })
}
