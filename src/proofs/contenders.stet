part of contenders

spec fn Merit.key(self) -> Key {
  Key {
    rank: @rank,
    ticks: @total.value(),
    singles: @results.map(each => each.value()),
    playoff_place: @playoff_place,
  }
}

spec fn Merit.is_from(self, contest: Contest) -> Bool {
  @key() == contest.key(@player)
    and contest.rank(@player) == @rank
    and @is_protected == (contest.better_rank(@player) is not none)
}

proof fn keys_are_ordered(a: Key, b: Key, c: Key) {
  claim not (a.precedes(b) and b.precedes(a))
  claim if a.precedes(c) { a.precedes(b) or b.precedes(c) }

  best.singly_is_an_order(a.singles, b.singles, c.singles)
}

proof fn fewer_are_ahead(merits: [Merit], a: Merit, b: Merit) {
  require merits.has(a)
  claim a.key().precedes(b.key())
    == (merits.count(other => other.key().precedes(a.key()))
      < merits.count(other => other.key().precedes(b.key())))

  keys_are_ordered(a.key(), a.key(), a.key())
  if a.key().precedes(b.key()) {
    prove every other in merits {
      if other.key().precedes(a.key()) { other.key().precedes(b.key()) }
    } by {
      keys_are_ordered(a.key(), b.key(), b.key())
      keys_are_ordered(other.key(), b.key(), a.key())
    }
  } else {
    prove every other in merits {
      if other.key().precedes(b.key()) { other.key().precedes(a.key()) }
    } by {
      keys_are_ordered(other.key(), a.key(), b.key())
    }
  }
}

proof fn all_are_listed(contest: Contest, players: [Text], merits: [Merit]) {
  spec keys = contest.ledger.results.entry_list().map(entry => entry.key)

  require is_permutation(players, keys)
  require merits.map(merit => merit.player)
    == players.filter(player => contest.rank(player) is not none)

  claim contest.has_players(merits.map(merit => merit.player))

  prove players.all_distinct(player => player)
  prove every player: Text {
    if contest.rank(player) is not none { players.has(player) }
  } by {
    prove contest.ledger.wins(player).size > 0
  }
}

proof fn placed_are_listed(contest: Contest, merits: [Merit], placed: [(Rank, Merit)]) {
  require is_permutation(placed.map(each => each.1), merits)
  require contest.has_players(merits.map(merit => merit.player))
  require every merit in merits { merit.is_from(contest) }

  claim contest.has_players(placed.map(each => each.1.player))
  claim every each in placed { each.1.is_from(contest) }

  permutation_map(placed.map(each => each.1), merits, merit => merit.player)
  prove placed.map(each => each.1).map(merit => merit.player) == placed.map(each => each.1.player)
}
