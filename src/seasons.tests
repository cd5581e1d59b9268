// Tests of whole generated seasons: against a slow model, and against the rules in NOTES.md.
import time
import ./circuit { Circuit }
import ./fraction { Fraction }
import ./history { Event, History, Tie }
import ./rules { FadeStep, Name, Rules }
import ./samples { day, sample_rules }
import ./scale { nat }

// With few players and days, events often overlap, share players and fall on a fading step.
type Player = ann | bo | cy | di | ed
type Day = Int where 0 <= it <= 11
type Few = Int where 1 <= it <= 3
data Finisher { player: Player, ties_previous: Bool }
data Sketch { start: Day, days: Few, winner: Player, others: List<Finisher> }
type Sketches = List<Sketch> where 1 <= it.size <= 7
data Season { sketches: Sketches, best_results: Few, invitations: Few }

const last_day = 22  // Every result has faded away by now.

fn Sketch.event(self, name: Name) -> Event {
  var finish: List<Tie> = [[@winner.name]]
  for other in @others {
    player = Name(other.player.name)
    if finish.any(tie => tie.has(player)) { continue }
    if other.ties_previous { finish[finish.size - 1].push(player) } else { finish.push([player]) }
  }

  Event { name, table: "open", first_day: day(@start), last_day: day(@start + @days - 1), finish }
}

fn Season.history(self) -> History {
  History {
    rules: Rules {
      ..sample_rules(),
      best_results: @best_results,
      invitations: @invitations,
      fading: [FadeStep { after_days: 4, percent: 33 }, FadeStep { after_days: 8, percent: 0 }],
    },
    events: List.filled_by(@sketches.size, at => @sketches[at].event("Event {at}")),
  }
}

fn Circuit.points(self, player: Str, on: Int) -> Fraction {
  @standings(day(on)).first_where(row => row.player == player)?.points else model_fraction(0)
}

// The model works everything out afresh from the spec's words, in parts of a point so small that no
// division leaves a remainder.
const parts = 60 * 100 * 100

fn model_fraction(amount: Int) -> Fraction { Fraction.new(nat(amount), nat(parts)) }

fn model_value(history: History, event: Event) -> Int {
  eve = time.days_between(day(0), event.first_day) - 1
  100 + event.finish.sum(tie => tie.sum(player => {
    points = model_total(history, player, eve)
    if points >= 100 * parts { 25 } else if points >= 50 * parts { 10 } else { 0 }
  }))
}

fn model_total(history: History, player: Str, on: Int) -> Int {
  table = [100, 60, 40, 20, 0]
  var worths = List<Int>()
  for event in history.events {
    age = time.days_between(event.last_day, day(on))
    at = event.finish.find_where(tie => tie.any(name => name == player)) else continue
    if not (0 <= age < 8) { continue }
    ahead = event.finish[..at].sum(tie => tie.size)
    tied = event.finish[at].size
    share = table[ahead..ahead + tied].sum() * parts / tied
    worths.push(share * model_value(history, event) / 100 * (if age < 4 { 100 } else { 33 }) / 100)
  }

  worths.sorted().last_items(history.rules.best_results).sum()
}

test "the standings match the model on every day" (season: Season) {
  history = season.history()
  circuit = Circuit.replay(history)
  for on in -1..=last_day {
    totals = Player.all.map(player => (model_total(history, player.name, on), Text(player.name)))
    expected = totals
      .filter(each => each.0 > 0)
      .sorted_by(each => -each.0)
      .map(((total, player)) => {
        rank = 1 + totals.count(other => other.0 > total)
        "{rank} {player} {model_fraction(total)} {rank <= season.invitations}"
      })

    expect circuit.standings(day(on))
        .map(row => "{row.rank} {row.player} {row.points} {row.is_invited}")
      == expected
  }
}

test "an event has the same value without the events that hadn't ended before it" (season: Season) {
  history = season.history()
  circuit = Circuit.replay(history)
  for event in history.events {
    earlier = history.events.filter(other => other.last_day < event.first_day)
    alone = Circuit.replay(History { ..history, events: earlier + [event] })
    expect circuit.value(event.name) == alone.value(event.name)
    expect circuit.payouts(event.name) == alone.payouts(event.name)
  }
}

test "an extra last place lowers nobody's total on any day" (season: Season, extra: Player) {
  history = season.history()
  before = Circuit.replay(history)
  for at, event in history.events {
    if event.players().has(extra.name) { continue }
    var changed = copy history
    changed.events[at].finish.push([extra.name])
    after = Circuit.replay(changed)
    for on in 0..=last_day {
      for row in before.standings(day(on)) {
        expect after.points(row.player, on).compare(row.points) >= 0
      }
    }
  }
}

fn History.through(self, today: Int) -> History {
  History { ..self, events: @events.filter(event => event.last_day <= day(today)) }
}

test "the points to defend are what's lost if nobody plays again" (
  season: Season,
  today: Day,
  days: Day,
) {
  history = season.history().through(today)
  defenses = Circuit.replay(season.history()).defenses(day(today), day(today + days))
  for player in Player.all {
    left = model_total(history, player.name, today + days)
    lost = model_total(history, player.name, today) - left
    defense = defenses.first_where(row => row.player == player.name)
    expect defense?.to_defend == if lost == 0 { none } else { model_fraction(lost) }
    if defense is some(row) { expect row.fades.last()?.total == model_fraction(left) }
  }
}

test "playing the event out reaches the line from just the places that the target says" (
  season: Season,
  today: Day,
  next: Sketch,
) {
  event = Sketch { ..next, start: max(next.start, today) }.event("Next")
  entrants = event.players()
  planned = Event { ..event, finish: [], entrants }
  chase = Circuit.replay(History {
    ..season.history(),
    events: season.history().events + [planned],
  }).chase("Next", day(today))

  known = season.history().through(today)
  totals = Player.all.map(player => model_total(known, player.name, today)).sorted().reversed()
  line = totals[season.invitations - 1]
  expect chase.line == if line == 0 { none } else { model_fraction(line) }
  expect chase.targets.size == entrants.size

  for row in chase.targets {
    for place in 1..=entrants.size {
      var finish = entrants.filter(player => player != row.player).map(player => Tie([player]))
      finish.insert(place - 1, [row.player])
      played = History { ..known, events: known.events + [Event { ..event, finish }] }
      total = model_total(played, row.player, time.days_between(day(0), event.last_day))
      is_promised = row.need is :nothing or (row.need is :place(worst) and place <= worst)
      expect is_promised == (total > 0 and total >= line)
      if place == 1 { expect row.with_win == model_fraction(total) }
    }
  }
}
