part of circuit

spec fn has_all_points(rows: [Standing], ledger: Ledger, day: Int) -> Bool {
  (every row in rows {
    ledger.scale.is_exactly(row.points, ledger.ticks_of(row.player, day))
      and rank_of(ledger, row.player, day) == row.rank
      and row.is_invited == (row.rank <= ledger.rules.invitations)
  })
    and every player: Text {
      if ledger.ticks_of(player, day) > 0 { rows.any(row => row.player == player) }
    }
}

proof fn line_divides_standings(
  whole: Ledger,
  known: Ledger,
  day: Int,
  line: Fraction,
  rows: [Standing],
) {
  spec totals = totals_of(whole, day)

  require identical(known.rules, whole.rules), identical(known.scale, whole.scale)
  require totals_of(known, day) == totals, has_all_points(rows, whole, day)
  require totals.any(
    ticks => whole.scale.is_exactly(line, ticks) and target.is_line(known, day, ticks)
  )

  claim rows.any(row => row.is_invited and line.is_at_least(row.points))
  claim every row in rows { row.is_invited == row.points.is_at_least(line) }

  if totals.find_where(
    ticks => whole.scale.is_exactly(line, ticks) and target.is_line(known, day, ticks)
  ) is some(at) {
    spec ticks = totals[at]
    prove every row in rows { row.is_invited == row.points.is_at_least(line) } by {
      spec own = whole.ticks_of(row.player, day)
      scale.compare_on_one_scale(whole.scale, row.points, own, line, ticks)
      prove row.is_invited == (own >= ticks)
    }

    someone_has(whole, day, ticks)
    if whole.results.entry_list().first_where(entry => whole.ticks_of(entry.key, day) == ticks)
        is some(entry) {
      prove rows.any(row => row.player == entry.key)
      if rows.first_where(row => row.player == entry.key) is some(row) {
        scale.compare_on_one_scale(whole.scale, line, ticks, row.points, ticks)
        prove row.is_invited and line.is_at_least(row.points)
      }
    }
  }
}

proof fn someone_has(ledger: Ledger, day: Int, ticks: Int) {
  require totals_of(ledger, day).has(ticks)
  claim ticks > 0,
    ledger.results.entry_list().any(entry => ledger.ticks_of(entry.key, day) == ticks)
}

proof fn row_reaches_line(
  ledger: Ledger,
  day: Int,
  rows: [Standing],
  player: Text,
  line: Fraction?,
  reaches: Bool,
) {
  spec own = ledger.ticks_of(player, day)

  require has_all_points(rows, ledger, day), if reaches { own > 0 }
  require every points: Fraction {
    if own > 0 and ledger.scale.is_exactly(points, own) {
      reaches == (line is not some(needed) or points.is_at_least(needed))
    }
  }

  claim reaches == rows.any(
    now => now.player == player and (line is not some(needed) or now.points.is_at_least(needed))
  )
}

proof fn protected_are_listed(
  circuit: Circuit,
  event: Event,
  qualifying: Qualifying,
  listed: [Contender],
  rows: [Candidate],
) {
  spec contest = circuit.contest(event, qualifying)

  require circuit.events.has(event),
    contest.lists(listed),
    are_rows_of(rows, listed, qualifying.seats)

  claim every player in event.protected { rows.any(row => row.player == player) }

  prove rows.map(row => row.player) == listed.map(row => row.player)
  prove every player in event.protected { rows.map(row => row.player).has(player) }
}

proof fn points_decide_the_rest(contest: Contest, listed: [Contender], rows: [Candidate]) {
  require contest.lists(listed), are_rows_of(rows, listed, contest.qualifying.seats)
  claim every later, behind in rows {
    every ahead in rows[..later] {
      ahead.is_protected or ahead.points.is_at_least(behind.points)
    }
  }

  prove every later in 0..listed.size {
    every earlier in 0..later {
      listed[earlier].is_protected or listed[earlier].points.is_at_least(listed[later].points)
    }
  } by {
    spec (a, b) = (listed[earlier], listed[later])
    more_points_come_first(contest, b.player, a.player)
  }
}

proof fn more_points_come_first(contest: Contest, a: Text, b: Text) {
  claim if contest.ledger.ticks_of(a, contest.day()) > contest.ledger.ticks_of(b, contest.day())
      and contest.rank(b) is not none
      and contest.better_rank(b) is none {
    contest.key(a).precedes(contest.key(b))
  }
}

proof fn absences_are_early(circuit: Circuit, event: Event, qualifying: Qualifying) {
  require circuit.events.has(event), event.qualifying == qualifying
  claim by_the_cutoff.has_early_absences(circuit.contest(event, qualifying))
}
