// The facts that hold now. This is the only state that connections share.
import shared_state { SharedState, Table, Visitor }
import ./facts { Fact }
import ./rejection { Rejection }

pub const max_facts = 100_000

pub shared port Shared = SharedState<Board>

pub type Board { facts: Table<Fact, ()> = Table() }
  claim @facts.size() <= max_facts

fn Board.visit_tables(edit self, edit visitor: Visitor) { @facts.visit(edit visitor) }

pub fn new() -> SharedState<Board> { shared_state.new(Board {}, Board.visit_tables) }

pub fn Board.has(self, fact: Fact) -> Bool { @facts.has(fact) }

pub fn Board.publish(edit self, fact: Fact) {
  if @has(fact) { return }
  if @facts.size() >= max_facts { fail Rejection.too_many_facts }
  @facts.put(fact, ())
}

pub fn Board.withdraw(edit self, fact: Fact) {
  if not @has(fact) { fail Rejection.no_such_fact }
  @facts.remove(fact)
}
