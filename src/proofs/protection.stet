part of protection

spec fn Protections.accepts(self, player: Str, event: Event) -> Bool {
  own = @of(player)
  date = event.first_day
  latest_of(own.map(each => each.absence), date) is some(at)
    and own[at].rank is not none
    and meets_cutoff(own[at].absence, event)
    and 1 <= date.day_number() - own[at].absence.last_day.day_number() <= own[at].limits.within_days
    and own[at].entered.size < own[at].limits.entries
}

// One player's protections are as they were, but for an entry on the latest if they made one.
spec fn is_after_entry(had: [Protection], has: [Protection], is_entered: Bool, date: Date) -> Bool {
  latest = latest_of(had.map(each => each.absence), date)
  if not is_entered { return has == had }
  has.size == had.size and every at, was in had {
    has[at].absence == was.absence
      and has[at].rank == was.rank
      and has[at].limits == was.limits
      and has[at].entered == if latest == at { was.entered + [date] } else { was.entered }
  }
}

// An event that has to be refused isn't saved by those that follow it.
proof fn next_event_is_allowed(
  before: Protections,
  ledger: Ledger,
  absences: [Absence],
  events: [Event],
  next: Int,
) {
  require 0 <= next < events.size, before.is_replay_of(ledger, absences, events[..next])
  claim if are_allowed(ledger, absences, events) {
    every player in events[next].protected { before.accepts(player, events[next]) }
  }

  if are_allowed(ledger, absences, events) {
    prove every player in events[next].protected { before.accepts(player, events[next]) } by {
      spec own = absences_of(absences, player)
      if latest_of(own, events[next].first_day) is some(at) {
        prove entries_on(events, player, own, at).size
          > entries_on(events[..next], player, own, at).size
      }
    }
  }
}

proof fn entering_keeps_replay(
  before: Protections,
  after: Protections,
  ledger: Ledger,
  absences: [Absence],
  done: [Event],
  next: Event,
) {
  require before.is_replay_of(ledger, absences, done), are_allowed(ledger, absences, done)
  require every player in next.protected { before.accepts(player, next) }
  require every player: Text {
    is_after_entry(before.of(player), after.of(player), next.protects(player), next.first_day)
  }

  claim after.is_replay_of(ledger, absences, done + [next])
  claim are_allowed(ledger, absences, done + [next])
}

// Each event protects just this player, in the days allowed after the absence that's their latest
// on `date`, and before any other. None has a cutoff before that absence.
pub spec fn are_entries_in_time(
  events: [Event],
  player: Str,
  own: [Absence],
  date: Date,
  within_days: Int,
) -> Bool {
  at = latest_of(own, date) else return false
  every event in events {
    event.protected.size == 1
      and event.protects(player)
      and latest_of(own, event.first_day) == at
      and meets_cutoff(own[at], event)
      and 1 <= event.first_day.day_number() - own[at].last_day.day_number() <= within_days
  }
}

// More entries that are in time are allowed just while their absence has room for them.
pub proof fn more_entries_are_allowed(
  protections: Protections,
  ledger: Ledger,
  absences: [Absence],
  events: [Event],
  player: Text,
  date: Date,
  more: [Event],
) {
  spec own = absences_of(absences, player)
  spec limits = ledger.rules.protection
  spec at = latest_of(own, date) else 0
  spec entered = entries_on(events, player, own, at)

  require protections.is_replay_of(ledger, absences, events), are_allowed(ledger, absences, events)
  require are_entries_in_time(more, player, own, date, limits.within_days)

  claim if kept_rank(ledger, own[at]) is not none {
    are_allowed(ledger, absences, events + more) == (entered.size + more.size <= limits.entries)
  }

  prove every other: Text {
    every n: Int {
      entries_on(events + more, other, absences_of(absences, other), n).size
        == entries_on(events, other, absences_of(absences, other), n).size
          + if other == player and n == at { more.size } else { 0 }
    }
  } by {
    prove every event in more {
      (event.protects(other) and latest_of(absences_of(absences, other), event.first_day) == n)
        == (other == player and n == at)
    }
  }

  prove entries_on(events + more, player, own, at).size == entered.size + more.size
  if more.first() is some(first) {
    prove (events + more).has(first) and first.protected[0] == player
  }
}

pub proof fn entries_are_limited(
  ledger: Ledger,
  absences: [Absence],
  events: [Event],
  player: Text,
) {
  spec own = absences_of(absences, player)
  spec limit = ledger.rules.protection.entries

  require are_allowed(ledger, absences, events)

  claim events.count(event => event.protects(player)) <= limit * own.size

  first_absences_are_limited(events, player, own, limit, own.size)
}

spec fn uses_one_of_first(event: Event, player: Str, own: [Absence], count: Int) -> Bool {
  event.protects(player) and latest_of(own, event.first_day) is some(at) and at < count
}

proof fn first_absences_are_limited(
  events: [Event],
  player: Text,
  own: [Absence],
  limit: Int,
  count: Int,
) {
  require count >= 0, every at in 0..count { entries_on(events, player, own, at).size <= limit }
  claim events.count(event => uses_one_of_first(event, player, own, count)) <= limit * count

  if count > 0 {
    first_absences_are_limited(events, player, own, limit, count - 1)
    prove events.count(event => uses_one_of_first(event, player, own, count))
      == events.count(event => uses_one_of_first(event, player, own, count - 1))
        + entries_on(events, player, own, count - 1).size
  }
}
