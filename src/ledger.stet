// Every player's results, and what they add up to on a given day. Days are day numbers, so that any
// date has a day before it.
part proofs/ledger

import big { Nat }
import time { DayNumber }
import ./best
import ./history { Event }
import ./rules { Count, Percent, Rules }
import ./scale { Award, Scale, nat }

pub data Result { event: Text, ended: DayNumber, award: Award }

pub type Ledger {
  pub readonly rules: Rules,
  pub readonly scale: Scale,
  pub readonly results: Map<Text, List<Result>>,
}

// The scale has to cover the ties of every event that will be recorded.
fn Ledger.new(take rules: Rules, take scale: Scale) -> Ledger {
  Ledger { rules, scale, results: Map() }
}

// Returns the ledger of some events. They're in order of their first days, so that each is valued
// after all those that ended before it began.
pub fn Ledger.replay(take rules: Rules, events: [Event]) -> Ledger {
  proved require every event in events { event.lists_players_once() }
  proved require every later in 0..events.size {
    every earlier in 0..later { events[earlier].first_day <= events[later].first_day }
  }

  claim identical(result.rules, old rules), result.is_replay_of(events)
  claim every event in events { result.scale_splits(event) }

  tie_sizes = events.flat_map(event => event.finish.map(tie => Count(tie.size)))

  // Small sizes go first, since they then divide out of the larger ones and keep the scale small.
  var ledger = Ledger.new(rules, Scale.new(tie_sizes.sorted()))
  prove every event in events { ledger.scale_splits(event) }
  for at, event in events {
    // The events so far have their final values, since nothing still to come ends before them.
    invariant ledger.is_replay_of(events[..at])

    spec before = ledger
    ledger.record(event)
    proof recording_keeps_replay(before, ledger, events[..at], event)
  }

  ledger
}

// Values an event by the results so far, and gives its players theirs.
fn Ledger.record(edit self, event: Event) {
  proved require event.lists_players_once()
  proved require @scale_splits(event)

  claim identical(@rules, old @rules), identical(@scale, old @scale)
  claim every player: Text {
    @wins(player) == (old self).wins(player) + (old self).due(event, player)
  }

  value = @event_value(event)
  table = @rules.tables.get(event.table) else panic("the history was checked")
  var ahead: Size = 0
  for at, tie in event.finish {
    invariant ahead == event.finish[..at].sum(better => better.size)
    invariant every player: Text {
      @wins(player)
        == (old self).wins(player)
          + if event.tie_of(player) is some(own) and own < at {
            (old self).due(event, player)
          } else {
            []
          }
    }

    award = @scale.award(table, value, ahead, tie.size)
    for i, player in tie {
      invariant every other: Text {
        @wins(other)
          == (old self).wins(other)
            + if event.tie_of(other) is some(own)
                and (own < at or tie[..i].any(name => name == other)) {
                  (old self).due(event, other)
                } else {
                  []
                }
      }

      prove event.tie_of(player) == at
      prove (old self).due(event, player) == [
        Win {
          event: event.name,
          ended: event.last_day.day_number(),
          one_percent: award.one_percent.value(),
        },
      ]
      @results.get_or_insert(player, [])
        .push(Result { event: event.name, ended: event.last_day.day_number(), award })
    }

    ahead += tie.size
  }
}

// Returns the ledger as it stood at the end of `day`, to see what follows if nobody plays again.
pub fn Ledger.as_of(self, day: Int) -> Ledger {
  claim result.is_as_of(self, day)

  var known = Ledger.new(@rules, @scale)
  for player, results in @results {
    known.results[player] = results.filter(each => each.ended <= day)
  }

  known
}

// Returns the ticks that each of a player's live results is worth at the end of `day`. A result
// that isn't in yet, or has faded away, is left out.
pub fn Ledger.worths(self, player: Str, day: Int) -> List<Nat> {
  claim result.map(each => each.value()) == live_worths(@rules, @finished_by(player, day), day)

  results = @results.get(player) else return []
  var worths = List<Nat>()
  for at, each in results {
    invariant worths.map(worth => worth.value())
      == live_worths(@rules, @wins(player)[..at].filter(done => done.ended <= day), day)

    if day < each.ended { continue }
    percent = @rules.percent_kept(day - each.ended)
    if percent > 0 { worths.push(each.award.worth(percent)) }
  }

  worths
}

// Returns a player's ranking points at the end of `day`, in ticks.
pub fn Ledger.total(self, player: Str, day: Int) -> Nat {
  claim result.value() == @ticks_of(player, day)

  best.total(@worths(player, day), @rules.best_results)
}

// Returns the percentage of its table that an event pays.
pub fn Ledger.event_value(self, event: Event) -> Nat {
  claim result.value() == @value_of(event)

  var value = nat(@rules.field.base_percent)
  for player in event.players() { value = value.add(nat(@strength(player, event.eve()))) }
  value
}

// Returns what a player adds to the value of an event whose eve is `day`.
pub fn Ledger.strength(self, player: Str, day: Int) -> Percent {
  claim result == @strength_of(player, day)

  band = @band_percent(player, day)
  newcomers = @rules.field.newcomers else return band
  finished = @results.get(player)?.count(each => each.ended <= day) else 0

  // If a newcomer could add more than their band, the result that ends their time as one would make
  // later events worth less, and so lower totals.
  if finished < newcomers.events { min(newcomers.percent, band) } else { band }
}

// Returns the percent of the band that a player's points have reached at the end of `day`.
fn Ledger.band_percent(self, player: Str, day: Int) -> Percent {
  claim result == @band_of(player, day)

  points = @total(player, day)
  band = @rules.field.bands.last_where(each => points.compare(@scale.ticks(each.from_points)) >= 0)
  band?.percent else 0
}

// A Result, with its award as an exact number.
pub spec data Win { event: Text, ended: Int, one_percent: Int }

pub spec fn win_of(each: Result) -> Win {
  Win { event: each.event, ended: each.ended, one_percent: each.award.one_percent.value() }
}

pub spec fn Ledger.wins(self, player: Str) -> [Win] {
  (@results.get(player) else []).map(each => win_of(each))
}

// Each player has one result for each of these events that they finished, and no others. It's their
// share of the event's value by this same ledger, so none was valued before its time.
pub spec fn Ledger.is_replay_of(self, events: [Event]) -> Bool {
  every player: Text {
    @wins(player) == events.flat_map(event => @due(event, player))
  }
}

// This has all that `whole` had by the end of `day`, and nothing later.
pub spec fn Ledger.is_as_of(self, whole: Ledger, day: Int) -> Bool {
  identical(@rules, whole.rules)
    and identical(@scale, whole.scale)
    and @results.entry_list().map(entry => entry.key)
      == whole.results.entry_list().map(entry => entry.key)
    and every player: Text { @wins(player) == whole.finished_by(player, day) }
}

pub spec fn Ledger.scale_splits(self, event: Event) -> Bool {
  every tie in event.finish { @scale.ties.value() % tie.size == 0 }
}

// The result that an event owes a player, if they finished it.
pub spec fn Ledger.due(self, event: Event, player: Str) -> [Win] {
  at = event.tie_of(player) else return []
  ahead = event.finish[..at].sum(better => better.size)
  table = @rules.tables.get(event.table) else []
  one_percent = @scale.share(table, @value_of(event), ahead, event.finish[at].size)
  [Win { event: event.name, ended: event.last_day.day_number(), one_percent }]
}

// The base, plus each player's strength on the day before the event begins.
pub spec fn Ledger.value_of(self, event: Event) -> Int {
  eve = event.first_day.day_number() - 1
  @rules.field.base_percent + event.field().sum(player => @strength_of(player, eve))
}

pub spec fn Ledger.finished_by(self, player: Str, day: Int) -> [Win] {
  @wins(player).filter(each => each.ended <= day)
}

pub spec fn live_worths(rules: Rules, results: [Win], day: Int) -> [Int] {
  results.flat_map(each => {
    percent = rules.fading.last_where(step => each.ended + step.after_days <= day)?.percent else 100
    if percent > 0 { [each.one_percent * percent] } else { [] }
  })
}

pub spec fn total_of(rules: Rules, results: [Win], day: Int) -> Int {
  best.best_sum(live_worths(rules, results, day), rules.best_results)
}

// A player's total at the end of `day`.
pub spec fn Ledger.ticks_of(self, player: Str, day: Int) -> Int {
  total_of(@rules, @finished_by(player, day), day)
}

// A player's band, or the newcomers' percent if they're one and it's less.
pub spec fn Ledger.strength_of(self, player: Str, day: Int) -> Int {
  if @rules.field.newcomers is some(newcomers)
      and @finished_by(player, day).size < newcomers.events
      and newcomers.percent < @band_of(player, day) {
    newcomers.percent
  } else {
    @band_of(player, day)
  }
}

pub spec fn Ledger.band_of(self, player: Str, day: Int) -> Int {
  points = @ticks_of(player, day)
  @rules.field.bands.last_where(
    band => points * 100 >= band.from_points.units * @scale.per_point()
  )?.percent else 0
}
