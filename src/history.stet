// The latest changes to the facts, in order. Each subscriber follows them at its own pace, so a
// publisher never waits for one.
import shared_state { Queue, Visitor }
import ./facts { Fact }

// The cases' names are sent to clients.
pub table Event | is_arrival: Bool {
  published     | true
  withdrawn     | false
  expired       | false
}

// About what a change takes in the queue.
const bytes_per_change = 50

pub data Change { event: Event, fact: Fact }

// The memory that a change needs. One that removes a fact is all that keeps that fact.
fn Change.size(self) -> Int {
  bytes_per_change + if @event.is_arrival { 0 } else { facts.block_size * @fact.piece_count() }
}

// The facts after one change.
pub spec fn applied(before: SpecSet<Fact>, change: Change) -> SpecSet<Fact> {
  facts.after(before, change.fact, change.event == :published)
}

// The facts that these changes leave, starting from none.
pub spec fn replay(changes: [Change]) -> SpecSet<Fact> {
  last = changes.last() else return SpecSet<Fact>()
  applied(replay(changes[..changes.size - 1]), last)
}

// Each change does something: it publishes a fact that was absent, or removes one that was there.
pub spec fn has_no_idle_change(changes: [Change]) -> Bool {
  last = changes.last() else return true
  earlier = changes[..changes.size - 1]
  has_no_idle_change(earlier) and replay(earlier).has(last.fact) != (last.event == :published)
}

// Whether two sets of facts only differ in those that these changes are about.
pub spec fn differ_by(before: SpecSet<Fact>, after: SpecSet<Fact>, news: [Change]) -> Bool {
  every fact: Fact {
    before.has(fact) == after.has(fact) or any change in news { change.fact == fact }
  }
}

pub proof fn other_facts_stay(from: Int, to: Int) {
  claim every changes: List<Change> {
    if 0 <= from <= to <= changes.size {
      differ_by(replay(changes[..from]), replay(changes[..to]), changes[from..to])
    }
  }

  decreases max(to, 0)

  if 0 <= from < to { other_facts_stay(from, to - 1) }
}

// A position is a count of the changes since the broker started.
pub type History {
  pub readonly capacity: Size,
  latest: Queue<Change> = Queue(),
  pub readonly end: Int = 0,  // The position after the last change.
  pub readonly earliest: Int = 0,  // Changes before this position were forgotten to free memory.
  pub readonly bytes_needed: Int = 0,  // The sum of the latest changes' sizes.
  // Every change since the start, including those that have been forgotten.
  pub readonly changes: ProofOnly<List<Change>> = proof_only([]),
}
  claim @end == @changes.size and 0 <= @earliest <= @end
  claim @latest.size() == min(@end - @earliest, @capacity)
  claim holds(@latest, @changes[@end - @latest.size()..])

spec fn holds(queue: Queue<Change>, changes: [Change]) -> Bool {
  queue.size() == changes.size and every at: Int {
    item_at(queue, at) == if 0 <= at < changes.size { some(changes[at]) } else { none }
  }
}

// A Queue has no claims of its own, so this gives the prover a name for its items.
spec fn item_at(queue: Queue<Change>, at: Int) -> Change? {
  opaque
  queue.get(at)
}

// Some of the changes that were asked for have been forgotten.
pub data FellBehind {}

pub fn History.new(capacity: Size) -> History {
  claim result.capacity == capacity and result.changes.is_empty() and result.earliest == 0

  History { capacity }
}

pub fn History.visit_tables(edit self, edit visitor: Visitor) {
  claim @changes == old @changes and @capacity == old @capacity and @earliest == old @earliest

  @latest.visit(edit visitor)
}

pub fn History.add(edit self, take change: Change) {
  claim @end == old @end + 1 and @earliest == old @earliest
  claim @changes == old @changes + [old change] and @capacity == old @capacity

  @changes = proof_only(@changes + [change])
  prove item_at(@latest, @latest.size()) is none
  @bytes_needed += change.size()
  @latest.push_back(change)
  spec longer = @latest

  prove holds(longer, @changes[@end - (old @latest).size()..])
  if @latest.size() > @capacity { @bytes_needed -= drop_first(edit @latest).size() }
  @end += 1
}

// How many of the latest changes it has.
pub fn History.size(self) -> Size { @latest.size() }

pub fn History.forget_oldest(edit self) {
  require @size() > 0

  claim @size() == (old self).size() - 1 and @earliest == @end - @size()
  claim @changes == old @changes and @capacity == old @capacity

  @bytes_needed -= drop_first(edit @latest).size()
  @earliest = @end - @latest.size()
}

fn drop_first(edit queue: Queue<Change>) -> Change {
  claim every changes: List<Change> {
    if holds(old queue, changes) and not changes.is_empty() { holds(queue, changes[1..]) }
  }

  first = queue.pop_front() else panic("it has a change to forget")

  // Each item moves up a place. The sum wraps so that this covers the largest Int too.
  prove if item_at(old queue, 0) is not none {
    every at: Int {
      item_at(queue, at) == if at == -1 { none } else { item_at(old queue, at +% 1) }
    }
  }

  first
}

// Returns every change from one position up to another, or fails. It never leaves one out.
pub fn History.between(self, from: Int, to: Int) -> List<Change> {
  require from <= to <= @end

  claim if succeeds { result == @changes[from..to] }
  claim fails == (from < @earliest or @end - from > @capacity)

  start = @end - @latest.size()
  if from < start { fail FellBehind {} }
  List.filled_by(to - from, i => @latest.get(from - start + i) else panic("it's before the end"))
}
