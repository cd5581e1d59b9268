// Why a target comes true: a replay of what was known, with the event played out, gives the total
// that the target was worked out from.
import ../best { best_sum }
import ../fraction { Fraction }
import ../history { Event, Tie, keeps_results }
import ../ledger { Ledger, Win }
import ../ranking { totals_of }
import ../scale { Scale, compare_as_ticks }
import ../target { Chase, is_chase, is_line, reaches_line, total_after, untied_award }
import ./extra_results {
  Named, best_is_no_lower, is_matched, is_sound, splits_tie, total_by_events, value_is_the_same,
  worth, worth_is_no_lower,
}

pub spec fn finished_events(events: [Event], day: Int) -> [Event] {
  events.filter(event => event.finish.size > 0 and event.last_day.day_number() <= day)
}

// The ledger as it stood on a day is the replay of the events that had ended by then.
pub proof fn as_of_is_sound(whole: Ledger, events: [Event], known: Ledger, day: Int) {
  require is_sound(whole, events), known.is_as_of(whole, day)
  claim is_sound(known, finished_events(events, day))

  spec done = finished_events(events, day)
  prove every event in done { known.value_of(event) == whole.value_of(event) } by {
    spec eve = event.first_day.day_number() - 1
    prove eve < day
    prove every player in event.field() {
      known.finished_by(player, eve) == whole.finished_by(player, eve)
    } by {
      earlier_day_decides(whole.wins(player), eve, day)
    }
  }

  prove every player: Text {
    known.wins(player) == done.flat_map(event => known.due(event, player))
  } by {
    finished_events_have_the_wins(whole, events, player, day)
    flat_map_same(done, event => whole.due(event, player), done, event => known.due(event, player))
  }
}

pub proof fn as_of_has_the_totals(whole: Ledger, known: Ledger, day: Int) {
  require known.is_as_of(whole, day)
  claim totals_of(known, day) == totals_of(whole, day)

  spec (ours, theirs) = (known.results.entry_list(), whole.results.entry_list())
  prove every at in 0..ours.size {
    known.ticks_of(ours[at].key, day) == whole.ticks_of(theirs[at].key, day)
  }
}

proof fn earlier_day_decides(wins: [Win], eve: Int, day: Int) {
  require eve <= day
  claim wins.filter(each => each.ended <= day).filter(each => each.ended <= eve)
    == wins.filter(each => each.ended <= eve)
}

proof fn finished_events_have_the_wins(ledger: Ledger, events: [Event], player: Str, day: Int) {
  claim events.flat_map(event => ledger.due(event, player)).filter(each => each.ended <= day)
    == finished_events(events, day).flat_map(event => ledger.due(event, player))

  if events.last() is some(last) {
    spec front = events[..events.size - 1]
    finished_events_have_the_wins(ledger, front, player, day)
    prove ledger.due(last, player).filter(each => each.ended <= day)
      == finished_events([last], day).flat_map(event => ledger.due(event, player))
  }
}

pub proof fn total_is_as_planned(
  known: Ledger,
  done: [Event],
  later: Ledger,
  events: [Event],
  planned: Event,
  played: Event,
  player: Str,
  place: Int,
) {
  spec day = planned.last_day.day_number()

  require identical(known.rules, later.rules), is_sound(known, done), is_sound(later, events)
  require played.plays_out(planned), played.has_alone_in(place, player)
  require every each in done {
    events.has(each) and each.name != played.name and each.last_day <= played.last_day
  }

  require events.has(played),
    every each in events { each.finish.size == 0 or each == played or done.has(each) }

  claim total_after(known, planned, player, place) * later.scale.ties.value()
    == later.ticks_of(player, day) * known.scale.ties.value()

  spec all = done + [played]
  spec count = known.rules.best_results
  prove every each in all { known.value_of(each) == later.value_of(each) } by {
    spec eve = each.first_day.day_number() - 1
    prove eve < day
    prove keeps_results(done, events, eve)
    prove keeps_results(events, done, eve)
    value_is_the_same(known, done, later, events, each)
  }

  prove every each in all {
    splits_tie(known, each, player) and splits_tie(later, each, player) and events.has(each)
  }

  prove every each in events { each.finish.size == 0 or all.has(each) }
  prove all.all_distinct(each => each.name)
  same_events_are_no_lower(known, all, later, events, player, day)
  same_events_are_no_lower(later, events, known, all, player, day)
  total_by_events(later, events, player, day, count)
  planned_total_by_events(known, done, planned, played, player, place)
}

proof fn planned_total_by_events(
  known: Ledger,
  done: [Event],
  planned: Event,
  played: Event,
  player: Str,
  place: Int,
) {
  spec day = planned.last_day.day_number()
  spec count = known.rules.best_results

  require known.is_replay_of(done), played.plays_out(planned), played.has_alone_in(place, player)

  claim total_after(known, planned, player, place)
    == best_sum((done + [played]).map(event => worth(known, event, player, day)), count)

  prove known.value_of(played) == known.value_of(planned)
  prove known.rules.fading.last_where(step => day + step.after_days <= day) is none
  prove worth(known, played, player, day) == untied_award(known, planned, place)
  prove (done + [played]).map(event => worth(known, event, player, day))
    == done.map(event => worth(known, event, player, day)) + [untied_award(known, planned, place)]
  total_by_events(known, done, player, day, count)
  total_by_events(known, done, player, day, count - 1)
}

proof fn same_events_are_no_lower(
  a: Ledger,
  a_events: [Event],
  b: Ledger,
  b_events: [Event],
  player: Str,
  day: Int,
) {
  spec (a_ties, b_ties) = (a.scale.ties.value(), b.scale.ties.value())

  require identical(a.rules, b.rules), a_events.all_distinct(event => event.name)
  require every event in a_events {
    if event.finish.size > 0 {
      b_events.has(event)
        and a.value_of(event) == b.value_of(event)
        and splits_tie(a, event, player)
        and splits_tie(b, event, player)
    }
  }

  claim best_sum(a_events.map(event => worth(a, event, player, day)), a.rules.best_results) * b_ties
    <= best_sum(b_events.map(event => worth(b, event, player, day)), a.rules.best_results) * a_ties

  spec had = a_events.map(event => Named { name: event.name, worth: worth(a, event, player, day) })
  spec has = b_events.map(event => Named { name: event.name, worth: worth(b, event, player, day) })
  prove every at, event in a_events {
    if had[at].worth > 0 { is_matched(had[at], b_ties, has, a_ties) }
  } by {
    if b_events.find(event) is some(found) {
      worth_is_no_lower(a, event, b, event, player, day)
      prove has[found].name == had[at].name and had[at].worth * b_ties <= has[found].worth * a_ties
    }
  }

  best_is_no_lower(had, b_ties, has, a_ties, a.rules.best_results)
  prove had.map(each => each.worth) == a_events.map(event => worth(a, event, player, day))
  prove has.map(each => each.worth) == b_events.map(event => worth(b, event, player, day))
}

pub proof fn place_is_in_the_field(played: Event, player: Str, place: Int) {
  require played.has_alone_in(place, player)
  claim 1 <= place <= played.field().size

  if played.tie_of(player) is some(at) { ties_add_up(played.finish) }
}

proof fn ties_add_up(finish: [Tie]) {
  claim finish.flat_map(tie => tie).size == finish.sum(tie => tie.size)

  if finish.size > 0 { ties_add_up(finish[..finish.size - 1]) }
}

// A total compares with the line in the same way on any scale.
pub proof fn same_total_reaches_line(
  known: Ledger,
  event: Event,
  today: Int,
  chase: Chase,
  expected: Int,
  scale: Scale,
  real: Int,
) {
  require is_chase(chase, known, event, today)
  require expected * scale.ties.value() == real * known.scale.ties.value()

  claim if reaches_line(known, today, expected) { real > 0 }
  claim every points: Fraction {
    if real > 0 and scale.is_exactly(points, real) {
      reaches_line(known, today, expected)
        == (chase.line is not some(line) or points.is_at_least(line))
    }
  }

  prove (expected > 0) == (real > 0)

  if chase.line is some(line)
      and totals_of(known, today).first_where(
        ticks => known.scale.is_exactly(line, ticks) and is_line(known, today, ticks)
      ) is some(ticks) {
    prove reaches_line(known, today, expected) == (expected >= ticks)
    scaling_keeps_order(expected, ticks, scale.ties.value())
    prove every points: Fraction {
      if scale.is_exactly(points, real) { points.is_at_least(line) == (expected >= ticks) }
    } by {
      compare_as_ticks(scale, points, real, known.scale, line, ticks)
    }
  }
}
