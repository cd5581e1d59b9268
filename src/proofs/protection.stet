part of protection

spec fn Protections.accepts(self, player: Str, date: Date) -> Bool {
  own = @of(player)
  latest_of(own.map(each => each.absence), date) is some(at)
    and own[at].rank is not none
    and 1 <= date.day_number() - own[at].absence.last_day.day_number() <= own[at].limits.within_days
    and own[at].entered.size < own[at].limits.entries
}

// One player's protections are as they were, but for an entry on the latest if they made one.
spec fn is_after_entry(had: [Protection], has: [Protection], is_entered: Bool, date: Date) -> Bool {
  latest = latest_of(had.map(each => each.absence), date)
  if not is_entered { return has == had }
  has.size == had.size and every at, was in had {
    has[at].absence == was.absence
      and has[at].rank == was.rank
      and has[at].limits == was.limits
      and has[at].entered == if latest == at { was.entered + [date] } else { was.entered }
  }
}

// An event that has to be refused isn't saved by those that follow it.
proof fn next_event_is_allowed(
  before: Protections,
  ledger: Ledger,
  absences: [Absence],
  events: [Event],
  next: Int,
) {
  require 0 <= next < events.size, before.is_replay_of(ledger, absences, events[..next])
  claim if are_allowed(ledger, absences, events) {
    every player in events[next].protected { before.accepts(player, events[next].first_day) }
  }

  if are_allowed(ledger, absences, events) {
    prove every player in events[next].protected {
      before.accepts(player, events[next].first_day)
    } by {
      spec own = absences_of(absences, player)
      if latest_of(own, events[next].first_day) is some(at) {
        prove events[next].protects(player)
        prove entries_on(events, player, own, at).size
          > entries_on(events[..next], player, own, at).size
      }
    }
  }
}

proof fn entering_keeps_replay(
  before: Protections,
  after: Protections,
  ledger: Ledger,
  absences: [Absence],
  done: [Event],
  next: Event,
) {
  require before.is_replay_of(ledger, absences, done), are_allowed(ledger, absences, done)
  require every player in next.protected { before.accepts(player, next.first_day) }
  require every player: Text {
    is_after_entry(before.of(player), after.of(player), next.protects(player), next.first_day)
  }

  claim after.is_replay_of(ledger, absences, done + [next])
  claim are_allowed(ledger, absences, done + [next])
}

pub proof fn entries_are_limited(
  ledger: Ledger,
  absences: [Absence],
  events: [Event],
  player: Text,
) {
  spec own = absences_of(absences, player)
  spec limit = ledger.rules.protection.entries

  require are_allowed(ledger, absences, events)

  claim events.count(event => event.protects(player)) <= limit * own.size

  first_absences_are_limited(events, player, own, limit, own.size)
}

spec fn uses_one_of_first(event: Event, player: Str, own: [Absence], count: Int) -> Bool {
  event.protects(player) and latest_of(own, event.first_day) is some(at) and at < count
}

proof fn first_absences_are_limited(
  events: [Event],
  player: Text,
  own: [Absence],
  limit: Int,
  count: Int,
) {
  require count >= 0, every at in 0..count { entries_on(events, player, own, at).size <= limit }
  claim events.count(event => uses_one_of_first(event, player, own, count)) <= limit * count

  if count > 0 {
    first_absences_are_limited(events, player, own, limit, count - 1)
    prove events.count(event => uses_one_of_first(event, player, own, count))
      == events.count(event => uses_one_of_first(event, player, own, count - 1))
        + entries_on(events, player, own, count - 1).size
  }
}
