// What each player won at an event, and what they added to its value.
import ./fraction { Fraction }
import ./history { Event }
import ./ledger { Ledger, named_win_is_due, win_of }
import ./rules { Percent, Rank }
import ./scale

// `adds` is the player's part in the event's value, and `points` is what they won, before fading.
pub data Payout { place: Rank, is_tied: Bool, player: Text, adds: Percent, points: Fraction }

// Returns a row for each player in the event's finish, from first place to last. `events` are those
// that the ledger was replayed from.
pub fn payouts(ledger: Ledger, event: Event, events: ProofOnly<List<Event>>) -> List<Payout> {
  proved require is_recorded(ledger, event, events)

  claim result.map(row => row.player) == event.finish.flat_map(tie => tie).map(name => Text(name))
  claim every row in result { is_payout_of(ledger, event, row) }

  var rows = List<Payout>()
  for at, tie in event.finish {
    invariant rows.size == event.finish[..at].sum(better => better.size)
    invariant rows.map(row => row.player)
      == event.finish[..at].flat_map(better => better).map(name => Text(name))

    // Each row is right when it's added, and is never changed.
    invariant every row in rows { is_payout_of(ledger, event, row) }

    place = rows.size + 1
    for i, player in tie {
      invariant rows.size == place - 1 + i
      invariant rows.map(row => row.player)
        == (event.finish[..at].flat_map(better => better) + tie[..i]).map(name => Text(name))

      prove event.tie_of(player) == at
      rows.push(Payout {
        place,
        is_tied: tie.size > 1,
        player,
        adds: ledger.strength(player, event.eve()),
        points: points_won(ledger, event, player, events),
      })
    }
  }

  rows
}

fn points_won(
  ledger: Ledger,
  event: Event,
  player: Str,
  events: ProofOnly<List<Event>>,
) -> Fraction {
  proved require is_recorded(ledger, event, events)
  claim is_equal_share(ledger, event, player, result)

  won = ledger.results.get(player)?.first_where(each => each.event == event.name)
    else panic("every event was recorded")
  prove ledger.wins(player).has(win_of(won))
  proof named_win_is_due(ledger, events, event, player, win_of(won))
  points = ledger.scale.points(won.award.worth(100))
  spec at = event.tie_of(player) else 0
  proof scale.share_is_equal(
    ledger.scale,
    ledger.rules.tables.get(event.table) else [],
    ledger.value_of(event),
    event.finish[..at].sum(better => better.size),
    event.finish[at].size,
    points,
  )
  points
}

// The ledger is the replay of `events`, and this is the only one of them that has its name.
pub spec fn is_recorded(ledger: Ledger, event: Event, events: [Event]) -> Bool {
  ledger.is_replay_of(events)
    and events.all_distinct(each => each.name)
    and events.has(event)
    and event.lists_players_once()
    and ledger.scale_splits(event)
}

pub spec fn is_payout_of(ledger: Ledger, event: Event, row: Payout) -> Bool {
  at = event.tie_of(row.player) else return false
  row.place == 1 + event.finish[..at].sum(better => better.size)
    and row.is_tied == (event.finish[at].size > 1)
    and row.adds == ledger.strength_of(row.player, event.first_day.day_number() - 1)
    and is_equal_share(ledger, event, row.player, row.points)
}

// These points, times the number in the player's tie, are exactly what the table pays for the tie's
// places at the event's value. The pot is in hundredths, and the value is a percentage.
pub spec fn is_equal_share(ledger: Ledger, event: Event, player: Str, points: Fraction) -> Bool {
  at = event.tie_of(player) else return false
  tied = event.finish[at].size
  table = ledger.rules.tables.get(event.table) else []
  pot = scale.pot(table, event.finish[..at].sum(better => better.size), tied)
  points.numerator.value() * tied * 10_000
    == pot * ledger.value_of(event) * points.denominator.value()
}
