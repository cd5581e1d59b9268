// Why extra results never lower a total, even through the values of later events. The proof is an
// induction on the day: if no total is lower on an event's eve, and nobody has fewer finishes, that
// event is worth no less, so each of its results is worth no less, and so no total is lower on a
// later day either.
//
// The two ledgers may have different scales, so each side's ticks are multiplied by the other's.
import ../best { best_sum, fewer_is_no_better, left_out_or_chosen }
import ../history { Event, keeps_results }
import ../ledger { Ledger, live_worths }
import ../scale { pot, stays_above }
import ./finishes { finishes_are_no_fewer }

pub spec fn is_sound(ledger: Ledger, events: [Event]) -> Bool {
  ledger.is_replay_of(events)
    and events.all_distinct(event => event.name)
    and every event in events { ledger.scale_splits(event) }
}

spec fn is_no_lower(a: Ledger, b: Ledger, player: Str, day: Int) -> Bool {
  a.ticks_of(player, day) * b.scale.ties.value() <= b.ticks_of(player, day) * a.scale.ties.value()
}

pub proof fn total_is_no_lower(
  a: Ledger,
  a_events: [Event],
  b: Ledger,
  b_events: [Event],
  player: Str,
  day: Int,
) {
  require identical(a.rules, b.rules), is_sound(a, a_events), is_sound(b, b_events)
  require keeps_results(a_events, b_events, day)
  claim is_no_lower(a, b, player, day)

  best_results_are_no_lower(a, a_events, b, b_events, player, day, a.rules.best_results)
}

// The same goes for the best of any number of results.
pub proof fn best_results_are_no_lower(
  a: Ledger,
  a_events: [Event],
  b: Ledger,
  b_events: [Event],
  player: Str,
  day: Int,
  count: Int,
) {
  require identical(a.rules, b.rules), is_sound(a, a_events), is_sound(b, b_events)
  require keeps_results(a_events, b_events, day)
  claim best_sum(live_worths(a.rules, a.finished_by(player, day), day), count)
      * b.scale.ties.value()
    <= best_sum(live_worths(b.rules, b.finished_by(player, day), day), count) * a.scale.ties.value()
  decreases max(day + 1_000_000, 0)  // No event is earlier than that.

  spec a_ties = a.scale.ties.value()
  spec b_ties = b.scale.ties.value()
  spec had = a_events.map(event => Named { name: event.name, worth: worth(a, event, player, day) })
  spec has = b_events.map(event => Named { name: event.name, worth: worth(b, event, player, day) })
  prove every at, was in a_events {
    if had[at].worth > 0 { is_matched(had[at], b_ties, has, a_ties) }
  } by {
    prove was.finish.size > 0 and was.last_day.day_number() <= day
    if b_events.find_where(now => now.keeps_results_of(was)) is some(found) {
      spec now = b_events[found]
      spec eve = was.first_day.day_number() - 1

      // The eve is an earlier day, so the induction covers it.
      prove eve < day, keeps_results(a_events, b_events, eve)
      prove every rival in was.field() {
        a.strength_of(rival, eve) <= b.strength_of(rival, eve)
      } by {
        best_results_are_no_lower(a, a_events, b, b_events, rival, eve, a.rules.best_results)
        finishes_are_no_fewer(a, a_events, b, b_events, rival, eve)
        strength_is_no_lower(a, b, rival, eve)
      }

      value_is_no_lower(a, was, b, now)
      worth_is_no_lower(a, was, b, now, player, day)
    }
  }

  best_is_no_lower(had, b_ties, has, a_ties, count)
  total_by_events(a, a_events, player, day, count)
  total_by_events(b, b_events, player, day, count)
  prove had.map(each => each.worth) == a_events.map(event => worth(a, event, player, day))
  prove has.map(each => each.worth) == b_events.map(event => worth(b, event, player, day))
}

// Two ledgers that have the same results by an event's eve give it the same value.
pub proof fn value_is_the_same(
  a: Ledger,
  a_events: [Event],
  b: Ledger,
  b_events: [Event],
  event: Event,
) {
  spec eve = event.first_day.day_number() - 1

  require identical(a.rules, b.rules), is_sound(a, a_events), is_sound(b, b_events)
  require keeps_results(a_events, b_events, eve), keeps_results(b_events, a_events, eve)

  claim a.value_of(event) == b.value_of(event)

  prove every player in event.field() {
    a.strength_of(player, eve) == b.strength_of(player, eve)
  } by {
    total_is_no_lower(a, a_events, b, b_events, player, eve)
    finishes_are_no_fewer(a, a_events, b, b_events, player, eve)
    strength_is_no_lower(a, b, player, eve)
    total_is_no_lower(b, b_events, a, a_events, player, eve)
    finishes_are_no_fewer(b, b_events, a, a_events, player, eve)
    strength_is_no_lower(b, a, player, eve)  // Neither is lower, so they're equal.
  }
}

// This needs a newcomer to add no more than their band, since they may be one only in `a`.
proof fn strength_is_no_lower(a: Ledger, b: Ledger, player: Str, day: Int) {
  require identical(a.rules, b.rules), is_no_lower(a, b, player, day)
  require a.finished_by(player, day).size <= b.finished_by(player, day).size
  claim a.strength_of(player, day) <= b.strength_of(player, day)

  band_is_no_lower(a, b, player, day)
}

proof fn band_is_no_lower(a: Ledger, b: Ledger, player: Str, day: Int) {
  require identical(a.rules, b.rules), is_no_lower(a, b, player, day)
  claim a.band_of(player, day) <= b.band_of(player, day)

  spec bands = a.rules.field.bands
  prove every band in bands {
    if a.ticks_of(player, day) * 100 >= band.from_points.units * a.scale.per_point() {
      b.ticks_of(player, day) * 100 >= band.from_points.units * b.scale.per_point()
    }
  } by {
    stays_above(
      band.from_points.units * 10_000,
      a.ticks_of(player, day),
      a.scale.ties.value(),
      b.ticks_of(player, day),
      b.scale.ties.value(),
    )
  }

  prove every high in 0..bands.size {
    every low in 0..=high { bands[low].percent <= bands[high].percent }
  }
}

proof fn value_is_no_lower(a: Ledger, was: Event, b: Ledger, now: Event) {
  spec eve = was.first_day.day_number() - 1

  require identical(a.rules, b.rules), was.finish.size > 0, now.keeps_results_of(was)
  require every player in was.field() { a.strength_of(player, eve) <= b.strength_of(player, eve) }

  claim a.value_of(was) <= b.value_of(now)
}

// What a player's result at an event is worth at the end of `day`, or 0 if there's none by then.
pub spec fn worth(ledger: Ledger, event: Event, player: Str, day: Int) -> Int {
  live_worths(ledger.rules, ledger.due(event, player).filter(each => each.ended <= day), day).sum()
}

pub spec fn splits_tie(ledger: Ledger, event: Event, player: Str) -> Bool {
  event.tie_of(player) is not some(at) or ledger.scale.ties.value() % event.finish[at].size == 0
}

pub proof fn worth_is_no_lower(
  a: Ledger,
  was: Event,
  b: Ledger,
  now: Event,
  player: Str,
  day: Int,
) {
  require identical(a.rules, b.rules), now.keeps_results_of(was), worth(a, was, player, day) > 0
  require splits_tie(a, was, player), splits_tie(b, now, player), a.value_of(was) <= b.value_of(now)
  claim worth(a, was, player, day) * b.scale.ties.value()
    <= worth(b, now, player, day) * a.scale.ties.value()

  if was.tie_of(player) is some(at) {
    spec table = a.rules.tables.get(was.table) else []
    spec ahead = was.finish[..at].sum(better => better.size)
    spec tied = was.finish[at].size
    spec ended = was.last_day.day_number()
    spec kept = a.rules.fading.last_where(step => ended + step.after_days <= day)?.percent else 100
    spec a_share = a.scale.share(table, a.value_of(was), ahead, tied)
    spec b_share = b.scale.share(table, b.value_of(now), ahead, tied)
    prove now.tie_of(player) == at and now.finish[..at] == was.finish[..at]
    prove now.finish[at].size == tied
    prove worth(a, was, player, day) == a_share * kept
    prove worth(b, now, player, day) == b_share * kept
    share_is_no_lower(
      pot(table, ahead, tied),
      tied,
      kept,
      a.value_of(was),
      a.scale.ties.value(),
      b.value_of(now),
      b.scale.ties.value(),
    )
  }
}

proof fn share_is_no_lower(
  units: Int,
  tied: Int,
  kept: Int,
  a_value: Int,
  a_ties: Int,
  b_value: Int,
  b_ties: Int,
) {
  require units >= 0, tied > 0, kept >= 0, a_value <= b_value
  require a_ties > 0, a_ties % tied == 0, b_ties > 0, b_ties % tied == 0
  claim units * a_value * (a_ties / tied) * kept * b_ties
    <= units * b_value * (b_ties / tied) * kept * a_ties
}

// A total is the best of what each event is worth, since an event that's worth 0 changes nothing.
pub proof fn total_by_events(ledger: Ledger, events: [Event], player: Str, day: Int, count: Int) {
  spec wins = events.flat_map(event => ledger.due(event, player))
  claim best_sum(live_worths(ledger.rules, wins.filter(each => each.ended <= day), day), count)
    == best_sum(events.map(event => worth(ledger, event, player, day)), count)

  if events.last() is some(last) {
    spec front = events[..events.size - 1]
    spec earlier = live_worths(
      ledger.rules,
      front.flat_map(event => ledger.due(event, player)).filter(each => each.ended <= day),
      day,
    )
    spec latest =
      live_worths(ledger.rules, ledger.due(last, player).filter(each => each.ended <= day), day)
    total_by_events(ledger, front, player, day, count)
    total_by_events(ledger, front, player, day, count - 1)
    prove latest == [] or latest == [worth(ledger, last, player, day)]
    fewer_is_no_better(earlier, count)
  }
}

pub spec data Named { name: Text, worth: Int }

pub spec fn is_matched(was: Named, times: Int, has: [Named], their_times: Int) -> Bool {
  has.any(now => now.name == was.name and was.worth * times <= now.worth * their_times)
}

// If each worth has its own match that's no smaller, the best of the matches is no smaller.
pub proof fn best_is_no_lower(
  had: [Named],
  times: Int,
  has: [Named],
  their_times: Int,
  count: Int,
) {
  require times > 0, their_times > 0, had.all_distinct(each => each.name)
  require every was in had {
    if was.worth > 0 { is_matched(was, times, has, their_times) }
  }

  claim best_sum(had.map(each => each.worth), count) * times
    <= best_sum(has.map(each => each.worth), count) * their_times
  decreases had.size

  if count > 0 and had.last() is some(last) {
    spec front = had[..had.size - 1]
    if last.worth <= 0 {
      best_is_no_lower(front, times, has, their_times, count)
      fewer_is_no_better(front.map(each => each.worth), count)
    } else if has.find_where(
      now => now.name == last.name and last.worth * times <= now.worth * their_times
    ) is some(at) {
      spec rest = has[..at] + has[at + 1..]
      spec worths = has.map(each => each.worth)

      best_is_no_lower(front, times, rest, their_times, count)
      best_is_no_lower(front, times, rest, their_times, count - 1)
      prove rest.map(each => each.worth) == worths[..at] + worths[at + 1..]
      left_out_or_chosen(worths[..at], worths[at], worths[at + 1..], count)
      mul_monotonic(
        best_sum(rest.map(each => each.worth), count),
        best_sum(worths, count),
        their_times,
      )
      mul_monotonic(
        best_sum(rest.map(each => each.worth), count - 1) + worths[at],
        best_sum(worths, count),
        their_times,
      )
    }
  }
}
