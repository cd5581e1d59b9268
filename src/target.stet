// The finish that each of an event's players needs, to reach today's invitation line.
import big { Nat }
import time { Date }
import ./best { best_sum }
import ./fraction { Fraction }
import ./history { Event }
import ./ledger { Ledger }
import ./ranking { ranking_on }
import ./rules { Count, Rank }
import ./scale { nat }

// `place` is the worst finish that's enough, if it isn't shared in a tie.
pub type Need = nothing | place(Rank) | out_of_reach

// Both totals are for the event's last day, after fading: `held` without the event, and `with_win`
// after winning it.
pub data Target { player: Text, held: Fraction, with_win: Fraction, need: Need }

// `line` is today's total at the last invited rank. It's none if fewer players than that have
// points, and then any points reach it. `value` is the event's, as far as it's known today.
pub data Chase { line: Fraction?, value: Nat, targets: List<Target> }

pub data EventIsOver { name: Text, today: Date }

pub EventIsOver is Shown {
  fn text(self) -> Text { "{@name} is over by the end of {@today}" }
}

// Returns a target for each player, with those who hold the most first.
pub fn chase(ledger: Ledger, event: Event, today: Date) -> Chase fails EventIsOver {
  if event.last_day < today or (event.last_day == today and event.is_played()) {
    fail EventIsOver { name: event.name, today }
  }

  known = ledger.as_of(today.day_number())
  count = known.rules.best_results
  line = ranking_on(known, today.day_number()).get(known.rules.invitations - 1)?.total
  goal = copy line else nat(1)

  players = event.players().sorted()
  value = known.event_value(event)
  table = known.rules.tables.get(event.table) else panic("the history was checked")
  awards =
    List.filled_by(players.size, ahead => known.scale.award(table, value, ahead, 1).worth(100))

  var targets = players.map(player => {
    held = known.worths(player, event.last_day.day_number())
    Target {
      player,
      held: known.scale.points(best.total(held, count)),
      with_win: known.scale.points(best.total(held + [awards[0]], count)),
      need: need(held, awards, count, goal),
    }
  })

  targets.sort_with((a, b) => a.held.compare(b.held) > 0)
  Chase { line: line.map(ticks => known.scale.points(ticks)), value, targets }
}

// Returns what a player who has the results in `held` needs, for the best `count` to add up to the
// goal. `awards` has what each place wins, beginning with first.
pub fn need(held: [Nat], awards: [Nat], count: Count, goal: Nat) -> Need {
  require every i in 1..awards.size { awards[i].compare(awards[i - 1]) <= 0 }

  spec worths = held.map(each => each.value())
  claim (result is :nothing) == (best_sum(worths, count) >= goal.value())
  claim if result is :place(worst) { worst <= awards.size }

  // The places that reach the goal are exactly those that the answer says.
  claim every i in 0..awards.size {
    (best_sum(worths + [awards[i].value()], count) >= goal.value()) == match result {
      :nothing => true
      :place(worst) => i + 1 <= worst
      :out_of_reach => false
    }
  }

  if best.total(held, count).compare(goal) >= 0 { return :nothing }

  // A binary search. The first `enough` places reach the goal, and those from `short` on don't.
  var enough: Size = 0, short = awards.size
  while enough < short {
    invariant enough <= short <= awards.size
    invariant every i in 0..enough {
      best_sum(worths + [awards[i].value()], count) >= goal.value()
    }

    invariant every i in short..awards.size {
      best_sum(worths + [awards[i].value()], count) < goal.value()
    }

    middle = (enough + short) / 2
    total = best.total(held + [awards[middle]], count)
    prove total.value() == best_sum(worths + [awards[middle].value()], count)
    if total.compare(goal) >= 0 { enough = middle + 1 } else { short = middle }
  }

  if enough == 0 { :out_of_reach } else { :place(enough) }
}
