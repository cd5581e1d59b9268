// Every player's results, and what they add up to on a given day. Days are day numbers, so that any
// date has a day before it.
import big { Nat }
import time { DayNumber }
import ./best
import ./history { Event }
import ./rules { Name, Percent, Rules }
import ./scale { Award, Scale, nat }

pub data Result { event: Text, ended: DayNumber, award: Award }

pub type Ledger {
  pub readonly rules: Rules,
  pub readonly scale: Scale,
  pub readonly results: Map<Text, List<Result>>,
}

// The scale has to cover the ties of every event that will be recorded.
pub fn Ledger.new(take rules: Rules, take scale: Scale) -> Ledger {
  Ledger { rules, scale, results: Map() }
}

// Values an event and gives its players their results. Record events in order of their first days,
// so that all those which ended before this one began are already here.
pub fn Ledger.record(edit self, event: Event) {
  value = @event_value(event)
  table = @rules.tables.get(event.table) else panic("the history was checked")
  var ahead: Size = 0
  for tie in event.finish {
    award = @scale.award(table, value, ahead, tie.size)
    for player in tie {
      @results.get_or_insert(player, [])
        .push(Result { event: event.name, ended: event.last_day.day_number(), award })
    }

    ahead += tie.size
  }
}

// Returns the ledger as it stood at the end of `day`, to see what follows if nobody plays again.
pub fn Ledger.as_of(self, day: Int) -> Ledger {
  var known = Ledger.new(@rules, @scale)
  for player, results in @results {
    known.results[player] = results.filter(each => each.ended <= day)
  }

  known
}

// Returns the ticks that each of a player's live results is worth at the end of `day`. A result
// that isn't in yet, or has faded away, is left out.
pub fn Ledger.worths(self, player: Str, day: Int) -> List<Nat> {
  claim result.map(each => each.value()) == live_worths(@rules, @finished_by(player, day), day)

  results = @results.get(player) else return []
  var worths = List<Nat>()
  for at, each in results {
    invariant worths.map(worth => worth.value())
      == live_worths(@rules, results[..at].filter(done => done.ended <= day), day)

    if day < each.ended { continue }
    percent = @rules.percent_kept(day - each.ended)
    if percent > 0 { worths.push(each.award.worth(percent)) }
  }

  worths
}

// Returns a player's ranking points at the end of `day`, in ticks.
pub fn Ledger.total(self, player: Str, day: Int) -> Nat {
  claim result.value() == total_of(@rules, @finished_by(player, day), day)

  best.total(@worths(player, day), @rules.best_results)
}

// Returns the percentage of its table that an event pays.
pub fn Ledger.event_value(self, event: Event) -> Nat {
  spec players = event.players()
  claim result.value()
    == @rules.field.base_percent + players.sum(player => @strength_of(player, event.eve()))

  var value = nat(@rules.field.base_percent)
  for player in event.players() { value = value.add(nat(@strength(player, event.eve()))) }
  value
}

// Returns what a player's points at the end of `day` add to the value of an event.
pub fn Ledger.strength(self, player: Str, day: Int) -> Percent {
  claim result == @strength_of(player, day)

  points = @total(player, day)
  band = @rules.field.bands.last_where(each => points.compare(@scale.ticks(each.from_points)) >= 0)
  band?.percent else 0
}

pub spec fn Ledger.finished_by(self, player: Str, day: Int) -> [Result] {
  (@results.get(player) else []).filter(each => each.ended <= day)
}

pub spec fn live_worths(rules: Rules, results: [Result], day: Int) -> [Int] {
  results.flat_map(each => {
    percent = rules.fading.last_where(step => each.ended + step.after_days <= day)?.percent else 100
    if percent > 0 { [each.award.one_percent.value() * percent] } else { [] }
  })
}

pub spec fn total_of(rules: Rules, results: [Result], day: Int) -> Int {
  best.best_sum(live_worths(rules, results, day), rules.best_results)
}

pub spec fn Ledger.strength_of(self, player: Str, day: Int) -> Int {
  points = total_of(@rules, @finished_by(player, day), day)
  @rules.field.bands.last_where(
    band => points * 100 >= band.from_points.units * @scale.per_point()
  )?.percent else 0
}

// Nothing changes an event's value but results that ended before it began.
pub proof fn value_ignores_later_results(a: Ledger, b: Ledger, event: Event) {
  spec eve = event.first_day.day_number() - 1

  require identical(a.rules, b.rules), identical(a.scale, b.scale)
  require every player in event.players() {
    a.finished_by(player, eve) == b.finished_by(player, eve)
  }

  claim a.event_value(event).value() == b.event_value(event).value()
}

// With one more result, and the others as they were, a player's total is no lower on any day.
pub proof fn extra_result_never_lowers(
  before: Ledger,
  after: Ledger,
  player: Str,
  at: Size,
  day: Int,
) {
  spec had = before.results.get(player) else []
  spec has = after.results.get(player) else []

  require identical(before.rules, after.rules)
  require at < has.size, had == has[..at] + has[at + 1..]

  claim after.total(player, day).value() >= before.total(player, day).value()

  spec front = live_worths(after.rules, has[..at].filter(each => each.ended <= day), day)
  spec extra = live_worths(after.rules, [has[at]].filter(each => each.ended <= day), day)
  spec back = live_worths(after.rules, has[at + 1..].filter(each => each.ended <= day), day)
  prove has == has[..at] + [has[at]] + has[at + 1..]
  prove live_worths(after.rules, after.finished_by(player, day), day) == front + extra + back
  prove live_worths(after.rules, before.finished_by(player, day), day) == front + back
  if extra.size > 0 {
    best.extra_worth_never_lowers(front, extra[0], back, after.rules.best_results)
  }
}
