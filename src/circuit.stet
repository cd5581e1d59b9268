// The library's front door: replay a History once, and then ask the Circuit about any date.
import time { Date }
import ./fraction { Fraction }
import ./history { Event, History }
import ./ledger { Ledger }
import ./ranking { ranking_on }
import ./rules { Count, Rank }
import ./scale { Scale }

pub type Circuit {
  pub readonly events: List<Event>,  // in order of their first days, and then of their names
  ledger: Ledger,
}

// Fails if the history contradicts itself.
pub fn Circuit.replay(take history: History) -> Circuit {
  history.check()
  History { rules, events, .. } = take history
  in_order = events.sorted_by(event => (event.first_day, event.name[..]))
  tie_sizes = in_order.flat_map(event => event.finish.map(tie => Count(tie.size)))

  // Small sizes go first, since they then divide out of the larger ones and keep the scale small.
  var ledger = Ledger.new(rules, Scale.new(tie_sizes.sorted()))
  for event in in_order { ledger.record(event) }
  Circuit { events: in_order, ledger }
}

pub data Standing { rank: Rank, player: Text, points: Fraction, division: Text?, is_invited: Bool }

// Returns everyone who has points at the end of `date`, best first.
pub fn Circuit.standings(self, date: Date) -> List<Standing> {
  ranking_on(@ledger, date.day_number()).map(row => Standing {
    rank: row.rank,
    player: row.player,
    points: @ledger.scale.points(row.total),
    division: @ledger.rules.division(row.rank),
    is_invited: @ledger.rules.is_invited(row.rank),
  })
}
