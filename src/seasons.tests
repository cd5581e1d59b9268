// Tests of whole generated seasons: against a slow model, and against the rules in NOTES.md.
import ./circuit { Circuit }
import ./fraction { Fraction }
import ./history { Event, History, Problem, Tie }
import ./model
import ./protection
import ./samples { away, day, day_of, protecting, upcoming }
import ./sketches {
  Day, Player, Season, Sketch, as_planned, is_absent, last_day, without_absent,
  without_stray_absences,
}

fn Circuit.points(self, player: Str, on: Int) -> Fraction {
  @standings(day(on)).first_where(row => row.player == player)?.points else model.fraction(0)
}

test "the standings match the model on every day" (season: Season) {
  history = season.history()
  circuit = Circuit.replay(history)
  for on in -1..=last_day {
    expect circuit.standings(day(on)) == model.standings(history, on)
  }
}

test "the events that aren't counted match the model on every day" (
  season: Season,
  unplayed: List<Day>,
) {
  var history = season.wishful_history()
  for at, edit event in history.events {
    event.protected = []
    if unplayed.any(pick => pick == at) { event = as_planned(event) }
  }

  circuit = Circuit.replay(history)
  for on in -1..=last_day {
    expect circuit.not_counted(day(on)) == model.not_counted(history, on)
  }
}

test "each event's value and payouts match the model" (season: Season) {
  history = season.history()
  circuit = Circuit.replay(history)
  for event in history.events {
    expect circuit.value(event.name).to_u64() == u64(model.value(history, event))
    expect circuit.payouts(event.name) == model.payouts(history, event)
  }
}

test "a played event's value is its base plus what its players add" (season: Season) {
  history = season.history()
  circuit = Circuit.replay(history)
  for event in history.events.filter(each => each.is_played()) {
    adds = circuit.payouts(event.name).sum(row => Int(row.adds))
    expect circuit.value(event.name).to_u64() == u64(history.rules.field.base_percent + adds)
  }
}

test "a rate for newcomers never makes an event worth more" (season: Season) {
  var history = season.wishful_history()
  for edit event in history.events { event.protected = [] }
  rated = Circuit.replay(history)
  history.rules.field.newcomers = none
  unrated = Circuit.replay(history)
  for event in history.events {
    expect rated.value(event.name).compare(unrated.value(event.name)) <= 0
  }
}

test "each entry list matches the model" (season: Season) {
  history = season.history()
  circuit = Circuit.replay(history)
  for event in history.events {
    expect circuit.entries(event.name) == model.entries(history, event)
  }
}

test "the protected ranks match the model on every day" (season: Season) {
  history = season.history()
  circuit = Circuit.replay(history)
  for on in -1..=last_day {
    expect circuit.protected_ranks(day(on)) == model.protected_ranks(history, on)
  }
}

test "the entries that aren't booked can all be booked, and no more" (season: Season) {
  history = season.history()
  circuit = Circuit.replay(history)
  for on in 0..=last_day {
    for row in circuit.protected_ranks(day(on)) {
      expect row.booked <= row.entries_left
      var fuller = copy history
      for extra in 0..=row.entries_left - row.booked {
        expect Circuit.replay(fuller) succeeds
        fuller.events.push(protecting(row.player, upcoming("Extra {extra}", on, row.player)))
      }

      expect Circuit.replay(fuller) fails protection.Refused { reason: :used_up, .. }
    }
  }
}

test "a season is refused just if the model refuses one of its protected entries" (season: Season) {
  history = season.wishful_history()
  if model.first_refused(history) is none {
    expect Circuit.replay(history) succeeds
  } else {
    expect Circuit.replay(history) fails protection.Refused { .. }
  }
}

test "an absence is refused just if its player is in no event" (season: Season, player: Player) {
  var history = season.history()
  history.absences.push(away(player.name, last_day, last_day))
  if model.is_in_an_event(history, player.name) {
    expect Circuit.replay(history) succeeds
  } else {
    expect Circuit.replay(history) fails Problem.absent_but_in_no_event(player.name)
  }
}

test "an event has the same value without the events that hadn't ended before it" (season: Season) {
  history = season.history()
  circuit = Circuit.replay(history)
  for event in history.events {
    earlier = history.events.filter(other => other.last_day < event.first_day)
    alone = Circuit.replay(without_stray_absences(History { ..history, events: earlier + [event] }))
    expect circuit.value(event.name) == alone.value(event.name)
    expect circuit.payouts(event.name) == alone.payouts(event.name)
  }
}

fn expect_no_total_lower(before: Circuit, after: Circuit) {
  for on in 0..=last_day {
    for row in before.standings(day(on)) {
      expect after.points(row.player, on).compare(row.points) >= 0
    }
  }
}

test "an extra last place lowers nobody's total on any day" (season: Season, extra: Player) {
  history = season.history()
  before = Circuit.replay(history)
  for at, event in history.events {
    is_away = is_absent(extra.name, event, history.absences)
    if not event.is_played() or event.players().has(extra.name) or is_away { continue }
    var changed = copy history
    changed.events[at].finish.push([extra.name])
    expect_no_total_lower(before, Circuit.replay(changed))
  }
}

// Cutting whole ties off the end of a finish is the only way to take results out of an event and
// leave the others, and their ties, as they were. Cutting them all takes the event out.
test "extra results lower nobody's total, if the other finishes and their ties stay as they were" (
  season: Season,
  cuts: List<Day>,
) {
  history = season.history()
  var fewer = History { ..history, events: [] }
  for at, event in history.events {
    finish = event.finish.first_items(max(event.finish.size - (cuts.get(at) else 0) % 4, 0))
    if not finish.is_empty() { fewer.events.push(Event { ..event, finish, protected: [] }) }
  }

  expect_no_total_lower(Circuit.replay(without_stray_absences(fewer)), Circuit.replay(history))
}

fn History.through(self, today: Int) -> History {
  History { ..self, events: @events.filter(event => event.last_day <= day(today)) }
}

test "the points to defend are what's lost if nobody plays again" (
  season: Season,
  today: Day,
  days: Day,
) {
  history = season.history().through(today)
  defenses = Circuit.replay(season.history()).defenses(day(today), day(today + days))
  for player in Player.all {
    left = model.total(history, player.name, today + days)
    lost = model.total(history, player.name, today) - left
    defense = defenses.first_where(row => row.player == player.name)
    expect defense?.to_defend == if lost == 0 { none } else { model.fraction(lost) }
    if defense is some(row) {
      expect row.fades == model.fades(history, player.name, today, today + days)
      expect row.fades.last()?.total == model.fraction(left)
    }
  }
}

test "playing the event out reaches the line from just the places that the target says" (
  season: Season,
  today: Day,
  next: Sketch,
) {
  history = season.history()
  drawn = Sketch { ..next, start: max(next.start, today) }.event("Next")
  event = without_absent(drawn, history.absences) else return
  entrants = event.players()
  chase = Circuit.replay(History { ..history, events: history.events + [as_planned(event)] })
    .chase("Next", day(today))

  known = history.through(today)
  totals = Player.all.map(player => model.total(known, player.name, today)).sorted().reversed()
  line = totals[known.rules.invitations - 1]
  expect chase.line == if line == 0 { none } else { model.fraction(line) }
  expect chase.targets.size == entrants.size

  for row in chase.targets {
    held = model.total(known, row.player, day_of(event.last_day))
    expect row.held == model.fraction(held)
    expect (row.need is :nothing) == (held > 0 and held >= line)
    for place in 1..=entrants.size {
      var finish = entrants.filter(player => player != row.player).map(player => Tie([player]))
      finish.insert(place - 1, [row.player])
      played = History { ..known, events: known.events + [Event { ..event, finish }] }
      total = model.total(played, row.player, day_of(event.last_day))
      is_promised = row.need is :nothing or (row.need is :place(worst) and place <= worst)
      expect is_promised == (total > 0 and total >= line)
      if place == 1 { expect row.with_win == model.fraction(total) }
    }
  }
}
