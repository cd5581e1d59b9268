// Turns totals into ranks.
import big { Nat }
import ./ledger { Ledger }
import ./rules { Rank }

pub data Score { player: Text, total: Nat }
pub data Ranked { player: Text, total: Nat, rank: Rank }

// Returns everyone who has points at the end of `day`, best first, and by name within a tie.
pub fn ranking_on(ledger: Ledger, day: Int) -> List<Ranked> {
  scores =
    ledger.results.keys().sorted().map(player => Score { player, total: ledger.total(player, day) })
  rank(scores.filter(score => not score.total.is_zero()))
}

// Equal totals share a rank, and the next rank skips past them, as in 1, 2, 2, 4.
pub fn rank(take scores: List<Score>) -> List<Ranked> {
  claim is_permutation(
    result.map(row => Score { player: row.player, total: row.total }),
    old scores,
  )
  claim every row in result {
    row.rank == 1 + (old scores).count(other => other.total.value() > row.total.value())
  }

  // Nobody is ranked level with or below a player who has fewer points.
  claim every a in result {
    every b in result { (a.rank < b.rank) == (a.total.value() > b.total.value()) }
  }

  scores.sort_with((a, b) => a.total.compare(b.total) > 0)
  scores.map(score => {
    ahead = scores.partition_point(other => other.total.compare(score.total) > 0)
    Ranked { player: score.player, total: score.total, rank: ahead + 1 }
  })
}
