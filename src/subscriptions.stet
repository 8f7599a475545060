// One client's subscriptions, and what it has to be told about them. They belong to that client's
// connection, so a costly or broken one can't disturb the facts or anyone else's matches.
import ./board
import ./facts { Fact }
import ./history { Change }
import ./matcher { Matcher }
import ./protocol
import ./rejection { Rejection }

const max_subscriptions = 64

// No subscription with a single pattern can have more than this.
pub const max_combinations = board.max_facts

data Subscription { name: Text, matcher: Matcher }

pub type Subscriptions { active: List<Subscription> = [] }

// Whether every subscription is live, and has the matches for exactly these facts.
pub spec fn Subscriptions.have_seen(self, current: SpecSet<Fact>) -> Bool {
  every subscription in @active { subscription.matcher.has_seen(current) }
}

pub spec fn Subscriptions.has(self, name: Str) -> Bool {
  any subscription in @active { subscription.name == name }
}

pub spec fn Subscriptions.has_matcher(self, name: Str, matcher: Matcher) -> Bool {
  any subscription in @active {
    subscription.name == name and identical(subscription.matcher, matcher)
  }
}

pub fn Subscriptions.new() -> Subscriptions { Subscriptions {} }

pub fn Subscriptions.is_empty(self) -> Bool { @active.is_empty() }

pub fn Subscriptions.check_can_add(self, name: Str) {
  if @active.any(subscription => subscription.name == name) { fail Rejection.name_in_use }
  if @active.size >= max_subscriptions { fail Rejection.too_many_subscriptions }
}

pub fn Subscriptions.matcher(self, name: Str) -> read Matcher {
  claim succeeds == @has(name)
  claim if succeeds { @has_matcher(name, result) }

  found = @active.first_where(subscription => subscription.name == name)
    else fail Rejection.no_such_subscription
  found.matcher
}

// Adds a matcher that has seen the current facts, and announces its matches.
pub fn Subscriptions.add<E>(edit self, name: Str, take matcher: Matcher, announce: fn(Str) fails E)
    fails E | Rejection {
  claim if succeeds { @has(name) }
  claim every kept in old @active { @has(kept.name) }
  claim every current: SpecSet<Fact> {
    if (old self).have_seen(current) and (old matcher).has_seen(current) { @have_seen(current) }
  }

  @check_can_add(name)
  protocol.each_as_bindings(matcher.query.names, matcher.matches, bindings => {
    announce(protocol.match_line(name, bindings))
  })

  @active.push(Subscription { name, matcher })
}

pub fn Subscriptions.remove(edit self, name: Str) {
  claim every kept in old @active { kept.name == name or @has(kept.name) }
  claim every current: SpecSet<Fact> {
    if (old self).have_seen(current) { @have_seen(current) }
  }

  at = @active.find_where(subscription => subscription.name == name)
    else fail Rejection.no_such_subscription
  _ = @active.remove(at)
}

// Takes in the next change, and announces its effects a line at a time.
pub fn Subscriptions.follow<E>(edit self, change: Change, announce: fn(Str) fails E) fails E {
  claim if succeeds {
    every current: SpecSet<Fact> {
      if (old self).have_seen(current) { @have_seen(history.applied(current, change)) }
    }
  }

  // Only a subscription that's over its limit is dropped.
  claim every kept in old @active {
    @has(kept.name)
      or kept.matcher.query.is_over(kept.matcher.limit, history.applied(kept.matcher.facts, change))
  }

  for edit subscription in @active { subscription.follow(change, announce) }
  @active.retain(subscription => not subscription.matcher.has_given_up)
}

// Withdrawals come first, so that a client never holds a broken match beside one that replaces it.
fn Subscription.follow<E>(edit self, change: Change, announce: fn(Str) fails E) fails E {
  claim @name == old @name
    and identical(@matcher.query, old @matcher.query)
    and @matcher.limit == old @matcher.limit
  claim @matcher.has_given_up == @matcher.query.is_over(@matcher.limit, @matcher.facts)
  claim identical(@matcher.facts, history.applied(old @matcher.facts, change))

  // It's never ended in silence, and each withdrawal names this change.
  claim @matcher.has_given_up == (protocol.ended_line called)
  claim before protocol.unmatch_line(_, _, cause) { cause == change }

  difference = @matcher.update(change.fact, change.event.is_arrival) catch _ {
    return announce(protocol.ended_line(@name))
  }

  names = @matcher.query.names
  protocol.each_as_bindings(names, difference.broken, bindings => {
    announce(protocol.unmatch_line(@name, bindings, change))
  })

  protocol.each_as_bindings(names, difference.formed, bindings => {
    announce(protocol.match_line(@name, bindings))
  })
}
