// The latest changes to the facts, in order. Each subscriber follows them at its own pace, so a
// publisher never waits for one.
import shared_state { Queue, Visitor }
import ./facts { Fact }

// The cases' names are sent to clients.
pub table Event | is_arrival: Bool {
  published     | true
  withdrawn     | false
  expired       | false
}

pub data Change { event: Event, fact: Fact }

// A position is a count of the changes since the broker started.
pub type History {
  capacity: Size,
  latest: Queue<Change> = Queue(),
  pub readonly end: Int = 0,  // The position after the last change.
}

// Some of the changes that were asked for have been forgotten.
pub data FellBehind {}

pub fn History.new(capacity: Size) -> History { History { capacity } }

pub fn History.visit_tables(edit self, edit visitor: Visitor) { @latest.visit(edit visitor) }

pub fn History.add(edit self, take change: Change) {
  claim @end == old @end + 1

  @latest.push_back(change)
  if @latest.size() > @capacity { @latest.pop_front() }
  @end += 1
}

// Returns every change from one position up to another, or fails. It never leaves one out.
pub fn History.between(self, from: Int, to: Int) -> List<Change> {
  require from <= to <= @end

  claim if succeeds { result.size == to - from }

  start = @end - @latest.size()
  if from < start { fail FellBehind {} }
  List.filled_by(to - from, i => @latest.get(from - start + i) else panic("it's before the end"))
}
