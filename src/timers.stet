// The times at which facts may expire, earliest first.
import shared_state { PriorityQueue, Visitor }
import ./facts { Fact }

pub type Timer = (MonotonicTime, Fact)

pub type Timers {
  queue: PriorityQueue<Timer> = PriorityQueue(),
  // Those that have been added, and not removed since.
  pub readonly pending: ProofOnly<SpecSet<Timer>> = proof_only(SpecSet<Timer>()),
}

// No pending timer is earlier than the first. A PriorityQueue promises this, but has no claims to
// prove it from. So it's a condition of the claims that need it, and timers.tests tests it.
pub spec fn Timers.is_in_order(self) -> Bool {
  every timer: Timer {
    if @pending.has(timer) { @first() is some(first) and first.0 <= timer.0 }
  }
}

pub fn Timers.new() -> Timers { Timers {} }

pub fn Timers.visit_tables(edit self, edit visitor: Visitor) { @queue.visit(edit visitor) }

pub fn Timers.size(self) -> Size { @queue.size() }

pub fn Timers.first(self) -> read Timer? { @queue.first() }

pub fn Timers.add(edit self, take timer: Timer) {
  claim identical(@pending, (old @pending).with_key(old timer))

  @pending = proof_only(@pending.with_key(timer))
  @queue.push(timer)
}

pub fn Timers.remove_first(edit self) {
  claim every timer: Timer {
    @pending.has(timer) == ((old @pending).has(timer) and (old self).first() != timer)
  }

  if @queue.pop() is some(timer) { @pending = proof_only(@pending.without(timer)) }
}
