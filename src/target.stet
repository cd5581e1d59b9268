// The finish that each of an event's players needs, to reach today's invitation line.
part proofs/target

import big { Nat }
import time { Date }
import ./best { best_sum }
import ./fraction { Fraction }
import ./history { Event }
import ./ledger { Ledger, live_worths }
import ./ranking { Ranked, is_best_first, ranking_on, totals_of }
import ./rules { Count, Rank }
import ./scale { nat }

// `place` is the worst finish that's enough, if it isn't shared in a tie.
pub type Need = nothing | place(Rank) | out_of_reach

// Both totals are for the event's last day, after fading: `held` without the event, and `with_win`
// after winning it.
pub data Target { player: Text, held: Fraction, with_win: Fraction, need: Need }

// `line` is today's total at the last invited rank. It's none if fewer players than that have
// points, and then any points reach it. `value` is the event's, as far as it's known today.
pub data Chase { line: Fraction?, value: Nat, targets: List<Target> }

pub data EventIsOver { name: Text, today: Date }

pub EventIsOver is Shown {
  fn text(self) -> Text { "{@name} is over by the end of {@today}" }
}

// Returns a target for each player, with those who hold the most first.
pub fn chase(ledger: Ledger, event: Event, today: Date) -> Chase fails EventIsOver {
  spec day = today.day_number()
  claim fails == (event.last_day < today or (event.last_day == today and event.finish.size > 0))
  claim if succeeds { is_chase(result, ledger.as_of(day), event, day) }

  if event.last_day < today or (event.last_day == today and event.is_played()) {
    fail EventIsOver { name: event.name, today }
  }

  known = ledger.as_of(today.day_number())
  line = invitation_line(known, today.day_number())
  goal = copy line else nat(1)
  proof line_is_the_goal(known, day, goal.value())

  players = event.players().sorted()
  value = known.event_value(event)
  awards = untied_awards(known, event, value, players.size)
  var targets = players.map(player => target(known, event, player, awards, goal))
  prove targets.map(row => row.player) == players.map(player => Text(player))
  spec unsorted = targets
  targets.sort_with((a, b) => a.held.compare(b.held) > 0)
  proof permutation_map(targets, unsorted, row => row.player)
  proof permutation_map(players, event.field(), player => Text(player))
  Chase { line: line.map(ticks => known.scale.points(ticks)), value, targets }
}

// Returns the total at the last invited rank, or none if fewer players than that have points.
fn invitation_line(known: Ledger, today: Int) -> Nat? {
  claim (result is none) == (totals_of(known, today).size < known.rules.invitations)
  claim if result is some(line) { is_line(known, today, line.value()) }

  rows = ranking_on(known, today)
  proof last_invited_is_the_line(known, today, rows)
  rows.get(known.rules.invitations - 1)?.total
}

// Returns what each place wins if it isn't shared, beginning with first.
fn untied_awards(known: Ledger, event: Event, value: Nat, places: Size) -> List<Nat> {
  proved require value.value() == known.value_of(event)
  claim result.size == places
  claim every ahead, award in result { award.value() == untied_award(known, event, ahead + 1) }

  table = known.rules.tables.get(event.table) else panic("the history was checked")
  List.filled_by(places, ahead => known.scale.award(table, value, ahead, 1).worth(100))
}

fn target(known: Ledger, event: Event, player: Str, awards: [Nat], goal: Nat) -> Target {
  proved require awards.size == event.field().size > 0
  proved require every ahead, award in awards {
    award.value() == untied_award(known, event, ahead + 1)
  }

  claim result.player == player
  claim every today: Int {
    if is_goal(known, today, goal.value()) { is_target(result, known, event, today) }
  }

  count = known.rules.best_results
  held = known.worths(player, event.last_day.day_number())
  prove (held + [awards[0]]).map(each => each.value())
    == held.map(each => each.value()) + [awards[0].value()]
  Target {
    player,
    held: known.scale.points(best.total(held, count)),
    with_win: known.scale.points(best.total(held + [awards[0]], count)),
    need: need(held, awards, count, goal),
  }
}

// `known` has the results that were in by the end of `today`.
pub spec fn is_chase(chase: Chase, known: Ledger, event: Event, today: Int) -> Bool {
  totals = totals_of(known, today)
  chase.value.value() == known.value_of(event)
    and (chase.line is none) == (totals.size < known.rules.invitations)
    and (if chase.line is some(points) {
      totals.any(ticks => known.scale.is_exactly(points, ticks) and is_line(known, today, ticks))
    })
    and is_permutation(chase.targets.map(row => row.player), event.field().map(name => Text(name)))
    and every row in chase.targets { is_target(row, known, event, today) }
}

// Someone has this total, and the last invitation goes to those who do.
pub spec fn is_line(known: Ledger, today: Int, ticks: Int) -> Bool {
  totals = totals_of(known, today)
  totals.has(ticks)
    and totals.count(other => other > ticks)
      < known.rules.invitations
      <= totals.count(other => other >= ticks)
}

// The places that the row promises are exactly those that reach the line.
pub spec fn is_target(row: Target, known: Ledger, event: Event, today: Int) -> Bool {
  held = known.ticks_of(row.player, event.last_day.day_number())
  known.scale.is_exactly(row.held, held)
    and known.scale.is_exactly(row.with_win, total_after(known, event, row.player, 1))
    and (row.need is :nothing) == reaches_line(known, today, held)
    and (if row.need is :place(worst) { worst <= event.field().size })
    and every place in 1..=event.field().size {
      row.need.is_met_by(place)
        == reaches_line(known, today, total_after(known, event, row.player, place))
    }
}

pub spec fn Need.is_met_by(self, place: Int) -> Bool {
  self is :nothing or (self is :place(worst) and place <= worst)
}

// With such a total, a player would be invited in today's standings.
pub spec fn reaches_line(known: Ledger, today: Int, ticks: Int) -> Bool {
  ticks > 0 and totals_of(known, today).count(other => other > ticks) < known.rules.invitations
}

// A player's total on an event's last day, if they finish alone in this place.
pub spec fn total_after(known: Ledger, event: Event, player: Str, place: Int) -> Int {
  day = event.last_day.day_number()
  held = live_worths(known.rules, known.finished_by(player, day), day)
  best_sum(held + [untied_award(known, event, place)], known.rules.best_results)
}

pub spec fn untied_award(known: Ledger, event: Event, place: Int) -> Int {
  table = known.rules.tables.get(event.table) else []
  known.scale.share(table, known.value_of(event), place - 1, 1) * 100
}

// Returns what a player who has the results in `held` needs, for the best `count` to add up to the
// goal. `awards` has what each place wins, beginning with first.
pub fn need(held: [Nat], awards: [Nat], count: Count, goal: Nat) -> Need {
  require every i in 1..awards.size { awards[i].compare(awards[i - 1]) <= 0 }

  spec worths = held.map(each => each.value())
  claim (result is :nothing) == (best_sum(worths, count) >= goal.value())
  claim if result is :place(worst) { worst <= awards.size }

  // The places that reach the goal are exactly those that the answer says.
  claim every i in 0..awards.size {
    (best_sum(worths + [awards[i].value()], count) >= goal.value()) == match result {
      :nothing => true
      :place(worst) => i + 1 <= worst
      :out_of_reach => false
    }
  }

  if best.total(held, count).compare(goal) >= 0 { return :nothing }

  // A binary search. The first `enough` places reach the goal, and those from `short` on don't.
  var enough: Size = 0, short = awards.size
  while enough < short {
    invariant enough <= short <= awards.size
    invariant every i in 0..enough {
      best_sum(worths + [awards[i].value()], count) >= goal.value()
    }

    invariant every i in short..awards.size {
      best_sum(worths + [awards[i].value()], count) < goal.value()
    }

    middle = (enough + short) / 2
    total = best.total(held + [awards[middle]], count)
    prove total.value() == best_sum(worths + [awards[middle].value()], count)
    if total.compare(goal) >= 0 { enough = middle + 1 } else { short = middle }
  }

  if enough == 0 { :out_of_reach } else { :place(enough) }
}
