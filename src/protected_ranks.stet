// What's left of each protected rank on a date. protection.stet has the rules for using one.
import time { Date }
import ./history { Absence, Event }
import ./ledger { Ledger }
import ./protection { Protections, absences_of, entries_on, kept_rank, latest_of }
import ./rules { Rank }

// `booked` is how many of `entries_left` go to events that begin after the date, played or not.
// `days_left` stops before the player's next absence.
pub data ProtectedRank {
  player: Text,
  rank: Rank,
  entries_left: Size,
  booked: Size,
  days_left: Int,
}

// Returns the protected ranks that are in force on `date` and have entries left, best first. The
// last three parameters are what the protections were replayed from.
pub fn in_force(
  protections: Protections,
  date: Date,
  ledger: ProofOnly<Ledger>,
  absences: ProofOnly<List<Absence>>,
  events: ProofOnly<List<Event>>,
) -> List<ProtectedRank> {
  proved require protections.is_replay_of(ledger, absences, events)

  claim every row: ProtectedRank {
    result.has(row) == is_in_force(ledger, absences, events, row, date)
  }

  claim every row in result { row.booked <= row.entries_left }

  var found = List<ProtectedRank>()
  for player, _ in protections.by_player {
    invariant every row in found { is_in_force(ledger, absences, events, row, date) }
    invariant every row: ProtectedRank {
      if is_in_force(ledger, absences, events, row, date) and not _rest.has(row.player) {
        found.has(row)
      }
    }

    left = what_is_left(protections, player, date)
    proof only_row_in_force(protections, ledger, absences, events, player, date, left)
    if left is some(row) { found.push(row) }
  }

  found.sorted_by(row => (row.rank, row.player[..]))
}

fn what_is_left(protections: Protections, player: Str, date: Date) -> ProtectedRank? {
  protection = try protections.latest(player, date)
  rank = try protection.rank
  entries_left = protection.entries_left(date)
  if protection.refusal(date) is not none or entries_left == 0 { return none }
  ProtectedRank {
    player,
    rank,
    entries_left,
    booked: protection.booked(date),
    days_left: protections.days_left(protection, date),
  }
}

// The row is what's left of its player's latest absence at the end of `date`, and can still be
// used.
pub spec fn is_in_force(
  ledger: Ledger,
  absences: [Absence],
  events: [Event],
  row: ProtectedRank,
  date: Date,
) -> Bool {
  limits = ledger.rules.protection
  away = absences_of(absences, row.player)
  at = latest_of(away, date) else return false
  back_for = date.day_number() - away[at].last_day.day_number()
  usual = limits.within_days - back_for
  days_left = if away.first_where(each => each.first_day > date) is some(next) {
    min(usual, next.first_day.day_number() - 1 - date.day_number())
  } else {
    usual
  }

  entered = entries_on(events, row.player, away, at)
  used = entered.count(first_day => first_day <= date)
  kept_rank(ledger, away[at]) == row.rank
    and back_for >= 1
    and row.days_left == days_left >= 0
    and row.entries_left == limits.entries - used > 0
    and row.booked == entered.count(first_day => first_day > date)
}

// What's left for a player is their one row that's in force, or none if they have no such row.
proof fn only_row_in_force(
  protections: Protections,
  ledger: Ledger,
  absences: [Absence],
  events: [Event],
  player: Text,
  date: Date,
  left: ProtectedRank?,
) {
  require protections.is_replay_of(ledger, absences, events)
  require left == what_is_left(protections, player, date)

  claim if left is some(row) { is_in_force(ledger, absences, events, row, date) }
  claim every row: ProtectedRank {
    if row.player == player and is_in_force(ledger, absences, events, row, date) { left == row }
  }

  // Both find the same latest absence, and the same next one.
  spec own = protections.of(player)
  spec away = absences_of(absences, player)
  prove own.map(each => each.absence) == away
  prove own.find_last_where(each => each.absence.first_day <= date) == latest_of(away, date)
  prove own.first_where(each => each.absence.first_day > date)?.absence
    == away.first_where(each => each.first_day > date)
  prove if left is some(row) { row.player == player }
}
