// The points that players are about to lose, unless they play.
import time { Date }
import ./fraction { Fraction }
import ./ledger { Ledger }
import ./ranking { ranking_on }
import ./rules { Rank }

// `to_defend` is how far the total will fall. That can be less than the fades add up to, since a
// result that didn't count can take the place of one that fades.
pub data Defense {
  rank: Rank,
  player: Text,
  points: Fraction,
  to_defend: Fraction,
  fades: List<Fade>,
}

// One result's drop. `total` is the player's at the end of that day.
pub data Fade { date: Date, event: Text, before: Fraction, after: Fraction, total: Fraction }

// Returns the players whose totals fall after `today` and through `last_day`, best first.
pub fn defenses(ledger: Ledger, today: Date, last_day: Date) -> List<Defense> {
  require today <= last_day

  known = ledger.as_of(today.day_number())
  ranking_on(known, today.day_number()).filter_map(row => {
    lost = row.total.checked_sub(known.total(row.player, last_day.day_number()))
      else panic("without new results, a total never rises")
    if lost.is_zero() { return none }
    Defense {
      rank: row.rank,
      player: row.player,
      points: known.scale.points(row.total),
      to_defend: known.scale.points(lost),
      fades: fades(known, row.player, today, last_day),
    }
  })
}

fn fades(known: Ledger, player: Str, today: Date, last_day: Date) -> List<Fade> {
  results = known.results.get(player) else panic("a ranked player has results")
  var found = List<Fade>()
  for each in results {
    if each.award.one_percent.is_zero() { continue }
    for step in known.rules.fading {
      is_due =
        today.day_number() - each.ended < step.after_days <= last_day.day_number() - each.ended
      kept_before = known.rules.percent_kept(step.after_days - 1)
      if not is_due or step.percent == kept_before { continue }

      day = each.ended + step.after_days
      found.push(Fade {
        date: Date.from_day_number(day),
        event: each.event,
        before: known.scale.points(each.award.worth(kept_before)),
        after: known.scale.points(each.award.worth(step.percent)),
        total: known.scale.points(known.total(player, day)),
      })
    }
  }

  found.sorted_by(fade => fade.date)
}
