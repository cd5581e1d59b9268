// Turns totals into ranks.
part proofs/ranking

import big { Nat }
import ./ledger { Ledger }
import ./rules { Rank }

pub data Score { player: Text, total: Nat }
pub data Ranked { player: Text, total: Nat, rank: Rank }

// Returns everyone who has points at the end of `day`, best first, and by name within a tie.
pub fn ranking_on(ledger: Ledger, day: Int) -> List<Ranked> {
  claim every row in result {
    row.total.value() == ledger.ticks_of(row.player, day)
      and rank_of(ledger, row.player, day) == row.rank
  }

  claim every player: Text {
    if ledger.ticks_of(player, day) > 0 { result.any(row => row.player == player) }
  }

  claim result.all_distinct(row => row.player), is_best_first(result)
  claim every at, row in result { row.rank <= at + 1 }
  claim is_permutation(result.map(row => row.total.value()), totals_of(ledger, day))

  players = ledger.results.keys().sorted()
  scores = players.map(player => Score { player, total: ledger.total(player, day) })
  with_points = scores.filter(score => not score.total.is_zero())
  proof scores_are_the_totals(ledger, day, players, scores)
  spec unranked = with_points
  rows = rank(with_points)
  proof ranks_are_by_the_totals(ledger, day, unranked, rows)
  rows
}

// Returns the rank of each player who has points at the end of `day`.
pub fn ranks_on(ledger: Ledger, day: Int) -> Map<Text, Rank> {
  claim every player: Text { result.get(player) == rank_of(ledger, player, day) }

  Map.of(ranking_on(ledger, day), row => (row.player, row.rank))
}

// The totals of all who have points at the end of `day`.
pub spec fn totals_of(ledger: Ledger, day: Int) -> [Int] {
  ledger.results.entry_list()
    .map(entry => ledger.ticks_of(entry.key, day))
    .filter(ticks => ticks > 0)
}

// One more than the number of higher totals, or none for a player who has no points.
pub spec fn rank_of(ledger: Ledger, player: Str, day: Int) -> Int? {
  own = ledger.ticks_of(player, day)
  if own > 0 { 1 + totals_of(ledger, day).count(other => other > own) } else { none }
}

pub spec fn is_best_first(rows: [Ranked]) -> Bool {
  every later in 0..rows.size {
    every earlier in 0..later { rows[earlier].total.value() >= rows[later].total.value() }
  }
}

// Equal totals share a rank, and the next rank skips past them, as in 1, 2, 2, 4.
pub fn rank(take scores: List<Score>) -> List<Ranked> {
  claim is_permutation(
    result.map(row => Score { player: row.player, total: row.total }),
    old scores,
  )
  claim every row in result {
    row.rank == 1 + (old scores).count(other => other.total.value() > row.total.value())
  }

  claim is_best_first(result), every at, row in result { row.rank <= at + 1 }

  // Nobody is ranked level with or below a player who has fewer points.
  claim every a in result {
    every b in result { (a.rank < b.rank) == (a.total.value() > b.total.value()) }
  }

  scores.sort_with((a, b) => a.total.compare(b.total) > 0)
  scores.map(score => {
    ahead = scores.partition_point(other => other.total.compare(score.total) > 0)
    Ranked { player: score.player, total: score.total, rank: ahead + 1 }
  })
}
