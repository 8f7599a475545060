// The facts that hold now, and how they got that way.
import shared_state { Table, Visitor }
import ./facts { Fact }
import ./history { Change, History }
import ./patterns { Choice }
import ./queries { Query }
import ./rejection { Rejection }
import ./sorted_facts { SortedFacts }
import ./taken

pub const max_facts = 100_000

// A subscriber that's up to date still has room to spare if every fact goes at once.
const history_capacity = 2 * max_facts

// However short memory is, it keeps this many changes for the subscribers that are up to date.
const least_history = 1_000

// A change takes memory for each row that it edits, and is stopped if that's too much. So this is
// the most that one change handles of a job that may be large.
pub const rows_per_change = 250

// The deadline of a fact that doesn't expire.
pub const no_deadline = MonotonicTime.distant_future()

// A row repeats its key, so that a renewal or a withdrawal can use that copy and take no more room.
data Row { fact: Fact, deadline: MonotonicTime }

// About the most that a fact takes in the table and the history, just after they've grown.
const bytes_per_row = 120

// The memory that a fact needs. Its timer has a node in a tree, and a job's fact has two more.
fn Row.size(self) -> Int {
  timer_nodes = if @deadline == no_deadline { 0 } else { 1 }
  job_nodes = if taken.is_reserved(@fact) { 2 } else { 0 }
  bytes_per_row + facts.block_size * (@fact.piece_count() + timer_nodes + job_nodes)
}

pub type Board {
  rows: Table<Fact, Row> = Table(),    // There's one for every current fact.
  pub readonly bytes_needed: Int = 0,  // The sum of their sizes.
  timers: SortedFacts<MonotonicTime> = SortedFacts(),
  pub readonly history: History = History(history_capacity),
}
  claim @rows.size() <= max_facts
  claim every fact: Fact {
    if @rows.get(fact) is some(row) { row.fact == fact }
  }
  // **History.** Someone who follows the history from its start has exactly the current facts.
  claim every fact: Fact {
    @rows.has(fact) == history.replay(@history.changes).has(fact)
  }
  claim history.has_no_idle_change(@history.changes)
  claim are_for(@timers, @rows)
  claim @history.capacity == 200_000  // README.md says that a dispatcher may fall this far behind.
  // And this far, always.
  claim @history.earliest == 0 or @history.end - @history.earliest >= 1_000
  // Only one method shortens that, and main.stet says when it may be called.
  claim every method except [shorten_history] { @history.earliest == old @history.earliest }

// There's a timer for each deadline, and none that outlasts its fact and keeps it in memory.
spec fn are_for(timers: SortedFacts<MonotonicTime>, rows: Table<Fact, Row>) -> Bool {
  every time: MonotonicTime, fact: Fact {
    timers.has((time, fact)) == (time != no_deadline and rows.get(fact)?.deadline == time)
  }
}

// Whether no fact is still there at a time when it should be gone.
pub spec fn Board.has_none_overdue(self, now: MonotonicTime) -> Bool {
  every fact: Fact {
    if @deadline(fact) is some(deadline) { deadline == no_deadline or now < deadline }
  }
}

// Whether the only changes since `before` are that these facts were withdrawn, in this order.
pub spec fn Board.has_lost(self, before: Board, lost: [Fact]) -> Bool {
  @history.changes == before.history.changes + lost.map(fact => Change { event: :withdrawn, fact })
    and every fact: Fact {
      @deadline(fact) == if lost.has(fact) { none } else { before.deadline(fact) }
    }
}

// The facts that concerned a query at one position in the history.
pub data Snapshot { facts: List<Fact>, position: Int }

pub spec fn Snapshot.is_from(self, changes: [Change], query: Query, choice: Choice) -> Bool {
  0 <= @position <= changes.size
    and query.has_enough(choice, @facts, history.replay(changes[..@position]))
}

pub fn Board.new() -> Board {
  claim result.history.earliest == 0

  Board {}
}

pub fn Board.visit_tables(edit self, edit visitor: Visitor) {
  @rows.visit(edit visitor)
  @history.visit_tables(edit visitor)
}

// Returns none if the fact isn't current.
pub fn Board.deadline(self, fact: Fact) -> MonotonicTime? { @rows.get(fact)?.deadline }

pub fn Board.fact_count(self) -> Size { @rows.size() }

// Each fact that a connection holds takes up to 100 bytes of the facts' own room, which the runtime
// only frees seconds after it's let go. So no request is given a list of them all.
pub fn Board.snapshot(self, query: Query, choice: Choice) -> Snapshot {
  claim result.position == @history.changes.size and result.is_from(@history.changes, query, choice)

  // **Small.** It only has facts that the subscription has to keep anyway.
  claim every fact in result.facts {
    any condition in query.conditions { condition.pattern.is_fitted_by(fact) }
  }

  Snapshot { facts: @facts_where(fact => query.concerns(choice, fact)), position: @history.end }
}

// These two go in no particular order.
pub fn Board.each_fact(self, use: fn(Fact)) { @rows.each((fact, _) => use(fact)) }

pub fn Board.facts_where(self, is_wanted: fn(Fact) -> Bool) -> List<Fact> {
  claim every fact: Fact {
    result.has(fact) == (@deadline(fact) is not none and is_wanted(fact))
  }

  claim every later in 0..result.size, earlier in 0..later { result[earlier] != result[later] }

  keys_where(@rows, is_wanted)
}

pub fn Board.publish(edit self, fact: Fact, deadline: MonotonicTime) {
  // The later deadline wins, so the order doesn't matter and nobody can cut a fact short.
  claim if succeeds {
    @deadline(fact) == max(deadline, (old self).deadline(fact) else deadline)
  }

  claim every other: Fact {
    other == fact or @deadline(other) == (old self).deadline(other)
  }

  claim fails == ((old self).deadline(fact) is none and (old @rows).size() == max_facts)

  // Only a new fact is recorded, and a refusal changes nothing.
  claim @history.changes
    == if succeeds and (old self).deadline(fact) is none {
      old @history.changes + [Change { event: :published, fact }]
    } else {
      old @history.changes
    }

  var row = Row { fact, deadline }
  if @rows.get(fact) is some(current) {
    if deadline <= current.deadline { return }
    row.fact = current.fact
    @bytes_needed -= current.size()
    @timers.remove((current.deadline, fact))
  } else {
    if @rows.size() >= max_facts { fail Rejection.too_many_facts }
    @history.add(Change { event: :published, fact })
  }

  if deadline != no_deadline { @timers.add((deadline, row.fact)) }
  @bytes_needed += row.size()
  @rows.put(row.fact, row)
}

pub fn Board.withdraw(edit self, fact: Fact) {
  claim @deadline(fact) is none
  claim every other: Fact {
    other == fact or @deadline(other) == (old self).deadline(other)
  }

  claim fails == ((old self).deadline(fact) is none)
  claim @history.changes
    == if succeeds {
      old @history.changes + [Change { event: :withdrawn, fact }]
    } else {
      old @history.changes
    }

  row = @rows.get(fact) else fail Rejection.no_such_fact
  @history.add(Change { event: :withdrawn, fact: row.fact })
  @timers.remove((row.deadline, fact))
  @bytes_needed -= row.size()
  @rows.remove(fact)
}

// Whether the history could lose a round of changes, and still have the least that it keeps.
pub fn Board.has_long_history(self) -> Bool { @history.size() >= least_history + rows_per_change }

pub fn Board.can_shorten_history(self, before: Int) -> Bool {
  @has_long_history() and @history.end - @history.size() + rows_per_change <= before
}

// Forgets one round of the oldest changes, if they all come before this position and the history is
// long. Returns whether it did.
pub fn Board.shorten_history(edit self, before: Int) -> Bool {
  claim identical(@rows, old @rows) and @history.changes == old @history.changes
  claim @history.earliest == old @history.earliest or @history.earliest <= before

  if not @can_shorten_history(before) { return false }
  for _ in 0..rows_per_change { @history.forget_oldest() }
  true
}

// No fact expires before this.
pub fn Board.next_timer(self) -> MonotonicTime {
  claim every fact: Fact {
    if @deadline(fact) is some(deadline) and deadline != no_deadline { result <= deadline }
  }

  @timers.first()?.0 else no_deadline
}

// Removes facts whose time is up, earliest first. Returns false if there may be more.
pub fn Board.expire(edit self, now: MonotonicTime) -> Bool {
  // No fact expires early, and none comes back.
  claim every fact: Fact {
    @deadline(fact) == (old self).deadline(fact)
      or (@deadline(fact) is none
        and (old self).deadline(fact) is some(deadline)
        and deadline <= now)
  }

  // And once it's done, none stays past its deadline.
  claim if result { @has_none_overdue(now) }

  // However many are due, a change stays small enough to be made when memory is short.
  claim @history.end <= old @history.end + rows_per_change

  // It only records expiries, and only of the facts that it removes.
  claim (old @history.changes).is_prefix_of(@history.changes)
  claim every change in @history.changes[old @history.end..] {
    change.event == :expired
      and (old self).deadline(change.fact) is not none
      and @deadline(change.fact) is none
  }

  // And it records each of those.
  claim every fact: Fact {
    @deadline(fact) == (old self).deadline(fact)
      or @history.changes[old @history.end..].has(Change { event: :expired, fact })
  }

  var count = 0
  while @timers.first() is some((deadline, fact)) and deadline <= now {
    invariant are_for(@timers, @rows)
    invariant every other: Fact {
      @deadline(other) == (old self).deadline(other)
        or (@deadline(other) is none and (old self).deadline(other) is some(due) and due <= now)
    }

    if count == rows_per_change { return false }
    count += 1
    @timers.remove((deadline, fact))
    @bytes_needed -= Row { fact, deadline }.size()
    @rows.remove(fact)
    @history.add(Change { event: :expired, fact })
  }

  true
}

fn keys_where(rows: Table<Fact, Row>, is_wanted: fn(Fact) -> Bool) -> List<Fact> {
  claim every fact: Fact { result.has(fact) == (rows.has(fact) and is_wanted(fact)) }
  claim every later in 0..result.size, earlier in 0..later { result[earlier] != result[later] }

  rows.keys_where((fact, _) => is_wanted(fact))
}
