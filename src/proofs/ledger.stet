part of ledger

// An event that begins no earlier than those before it changes none of their values, nor its own.
proof fn recording_keeps_replay(before: Ledger, after: Ledger, done: [Event], next: Event) {
  require identical(before.rules, after.rules), identical(before.scale, after.scale)
  require before.is_replay_of(done), every event in done { event.first_day <= next.first_day }
  require every player: Text {
    after.wins(player) == before.wins(player) + before.due(next, player)
  }

  claim after.is_replay_of(done + [next])

  prove every event in done + [next] { after.value_of(event) == before.value_of(event) } by {
    spec eve = event.first_day.day_number() - 1
    prove eve < next.last_day.day_number()
    prove every player in event.field() {
      after.finished_by(player, eve) == before.finished_by(player, eve)
    }

    same_value(before, after, event)
  }

  prove every player: Text {
    after.wins(player) == (done + [next]).flat_map(event => after.due(event, player))
  } by {
    flat_map_same(
      done + [next],
      event => before.due(event, player),
      done + [next],
      event => after.due(event, player),
    )
  }
}

proof fn same_value(a: Ledger, b: Ledger, event: Event) {
  spec eve = event.first_day.day_number() - 1

  require identical(a.rules, b.rules), identical(a.scale, b.scale)
  require every player in event.field() { a.finished_by(player, eve) == b.finished_by(player, eve) }

  claim a.value_of(event) == b.value_of(event)
}

// No two events share a name, so a result with an event's name is the one that the event owes.
pub proof fn named_win_is_due(
  ledger: Ledger,
  events: [Event],
  event: Event,
  player: Str,
  win: Win,
) {
  require events.all_distinct(each => each.name), events.has(event), win.event == event.name
  require events.flat_map(each => ledger.due(each, player)).has(win)
  claim ledger.due(event, player) == [win]

  prove events.any(each => ledger.due(each, player).has(win))
}

// An event that has ended is in the totals of just those who finished it.
pub proof fn finishers_are_counted(
  ledger: Ledger,
  events: [Event],
  event: Event,
  player: Text,
  day: Int,
) {
  require ledger.is_replay_of(events), events.all_distinct(each => each.name)
  require events.has(event), event.last_day.day_number() <= day
  claim ledger.finished_by(player, day).any(win => win.event == event.name)
    == (event.finish.size > 0 and event.field().any(name => name == player))

  prove (event.tie_of(player) is not none)
    == (event.finish.size > 0 and event.field().any(name => name == player))

  if ledger.finished_by(player, day).first_where(win => win.event == event.name) is some(win) {
    named_win_is_due(ledger, events, event, player, win)
  }

  if event.tie_of(player) is not none {
    prove ledger.wins(player).has(ledger.due(event, player)[0])
  }
}
