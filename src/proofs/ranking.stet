part of ranking

// The scores are the totals of all who have points, with each player once.
spec fn are_all_scores(ledger: Ledger, day: Int, scores: [Score]) -> Bool {
  (every score in scores {
    score.total.value() == ledger.ticks_of(score.player, day) > 0
  })
    and (every player: Text {
      if ledger.ticks_of(player, day) > 0 { scores.any(score => score.player == player) }
    })
    and scores.all_distinct(score => score.player)
    and is_permutation(scores.map(score => score.total.value()), totals_of(ledger, day))
}

proof fn scores_are_the_totals(ledger: Ledger, day: Int, players: [Text], scores: [Score]) {
  spec entries = ledger.results.entry_list()

  require is_permutation(players, entries.map(entry => entry.key)), scores.size == players.size
  require every at, score in scores {
    score.player == players[at] and score.total.value() == ledger.ticks_of(players[at], day)
  }

  claim are_all_scores(ledger, day, scores.filter(score => score.total.value() > 0))

  spec keys = entries.map(entry => entry.key)
  spec totals = scores.map(score => score.total.value())
  spec kept = scores.filter(score => score.total.value() > 0)
  permutation_map(players, keys, player => ledger.ticks_of(player, day))
  prove totals == players.map(player => ledger.ticks_of(player, day))
  prove keys.map(player => ledger.ticks_of(player, day))
    == entries.map(entry => ledger.ticks_of(entry.key, day))
  prove kept.map(score => score.total.value()) == totals.filter(ticks => ticks > 0)
  prove players.all_distinct(player => player)
  prove scores.all_distinct(score => score.player)
  prove every player: Text {
    if ledger.ticks_of(player, day) > 0 { kept.any(score => score.player == player) }
  } by {
    prove keys.has(player)
  }
}

proof fn ranks_are_by_the_totals(ledger: Ledger, day: Int, scores: [Score], rows: [Ranked]) {
  spec ranked = rows.map(row => Score { player: row.player, total: row.total })

  require are_all_scores(ledger, day, scores), is_permutation(ranked, scores)
  require every row in rows {
    row.rank == 1 + scores.count(other => other.total.value() > row.total.value())
  }

  claim every row in rows {
    row.total.value() == ledger.ticks_of(row.player, day)
      and rank_of(ledger, row.player, day) == row.rank
  }

  claim every player: Text {
    if ledger.ticks_of(player, day) > 0 { rows.any(row => row.player == player) }
  }

  claim rows.all_distinct(row => row.player)
  claim is_permutation(rows.map(row => row.total.value()), totals_of(ledger, day))

  spec totals = scores.map(score => score.total.value())
  prove every row in rows { row.total.value() == ledger.ticks_of(row.player, day) > 0 }
  prove every row in rows { rank_of(ledger, row.player, day) == row.rank } by {
    spec own = ledger.ticks_of(row.player, day)
    prove scores.count(other => other.total.value() > row.total.value())
      == totals.count(other => other > own)
  }

  permutation_distinct(ranked, scores, score => score.player)
  permutation_map(ranked, scores, score => score.total.value())
  prove ranked.map(score => score.total.value()) == rows.map(row => row.total.value())
}

pub proof fn more_points_rank_no_lower(ledger: Ledger, day: Int) {
  claim every a: Text {
    every b: Text {
      if ledger.ticks_of(a, day) >= ledger.ticks_of(b, day)
          and rank_of(ledger, b, day) is some(theirs) {
        rank_of(ledger, a, day) is some(held) and held <= theirs
      }
    }
  }
}
