// One client's subscriptions, and what it has to be told about them. They belong to that client's
// connection, so a costly or broken one can't disturb the facts or anyone else's matches.
import ./board
import ./history { Change }
import ./matcher { Matcher }
import ./protocol
import ./rejection { Rejection }

const max_subscriptions = 64

// No subscription with a single pattern can have more than this.
pub const max_combinations = board.max_facts

data Subscription { name: Text, matcher: Matcher }

pub type Subscriptions { active: List<Subscription> = [] }

pub fn Subscriptions.new() -> Subscriptions { Subscriptions {} }

pub fn Subscriptions.is_empty(self) -> Bool { @active.is_empty() }

pub fn Subscriptions.check_can_add(self, name: Str) {
  if @active.any(subscription => subscription.name == name) { fail Rejection.name_in_use }
  if @active.size >= max_subscriptions { fail Rejection.too_many_subscriptions }
}

// Adds a matcher that has seen the current facts, and returns the lines that announce its matches.
pub fn Subscriptions.add(edit self, name: Str, take matcher: Matcher) -> Text {
  @check_can_add(name)
  lines = protocol.match_lines(name, matcher.query.names, matcher.matches)
  @active.push(Subscription { name, matcher })
  lines
}

pub fn Subscriptions.remove(edit self, name: Str) {
  at = @active.find_where(subscription => subscription.name == name)
    else fail Rejection.no_such_subscription
  _ = @active.remove(at)
}

// Takes in the next change, and returns the lines that announce its effects.
pub fn Subscriptions.follow(edit self, change: Change) -> Text {
  var lines = ""
  for edit subscription in @active { lines.add(subscription.follow(change)) }
  @active.retain(subscription => not subscription.matcher.has_given_up)
  lines
}

// Withdrawals come first, so that a client never holds a match that the facts no longer satisfy
// beside one that replaces it.
fn Subscription.follow(edit self, change: Change) -> Text {
  difference = @matcher.update(change.fact, change.event.is_arrival) catch _ {
    return protocol.ended_line(@name)
  }

  names = @matcher.query.names
  protocol.unmatch_lines(@name, names, difference.broken, change)
    + protocol.match_lines(@name, names, difference.formed)
}
