// Why a decline leaves nobody else worse off. With the order as it was and no new eligible players,
// no more of them are ahead of anyone or level, and no more of those are alternates.
import ../contenders { Contender, Contest }
import ../scale { compare_as_ticks }
import ../seats {
  Candidate, Seating, Status, ahead_of, are_rows_of, eligible_places, is_due, is_seating_of,
}
import ./by_the_cutoff { have_same_order, have_same_terms, is_same_for }
import ./counting { distinct_count_is_no_more }

// `b` has the players and the order of `a`, and nobody eligible who wasn't in `a`.
pub spec fn has_no_new_rivals(a: Contest, b: Contest) -> Bool {
  a.qualifying.seats == b.qualifying.seats and have_same_order(a, b) and every player: Text {
    is_same_for(a, b, player) and if b.obstacle(player) is none { a.obstacle(player) is none }
  }
}

// Each row of `a` is in `b`, with a status that's no worse unless its player's obstacle has
// changed.
pub spec fn keeps_rows(a: Contest, had: [Candidate], b: Contest, has: [Candidate]) -> Bool {
  every was in had {
    has.any(
      now => now.has_figures_of(was)
        and if a.obstacle(was.player) == b.obstacle(was.player) {
          now.status.is_no_worse_than(was.status)
        }
    )
  }
}

pub proof fn others_are_no_worse_off(a: Contest, before: Seating, b: Contest, after: Seating) {
  require have_same_terms(a, b),
    have_same_order(a, b),
    every player: Text { is_same_for(a, b, player) }
  require every player in a.qualifying.declined { b.qualifying.declined.has(player) }
  require is_seating_of(before, a), is_seating_of(after, b)

  claim every row in before.candidates {
    b.qualifying.declined.any(name => name == row.player)
      or after.candidates.any(
        kept => kept.has_figures_of(row) and kept.status.is_no_worse_than(row.status)
      )
  }

  nobody_is_worse_off(a, before, b, after)
}

// Each list is no worse than the other for anyone, so they're the same.
pub proof fn statuses_are_the_same(a: Contest, one: Seating, b: Contest, other: Seating) {
  require have_same_terms(a, b),
    have_same_order(a, b),
    every player: Text { is_same_for(a, b, player) }
  require a.qualifying.declined == b.qualifying.declined,
    is_seating_of(one, a),
    is_seating_of(other, b)

  claim every row in one.candidates {
    other.candidates.any(same => same.has_figures_of(row) and same.status == row.status)
  }

  nobody_is_worse_off(a, one, b, other)
  nobody_is_worse_off(b, other, a, one)
  players_are_distinct(a, one)
}

proof fn players_are_distinct(contest: Contest, seating: Seating) {
  require is_seating_of(seating, contest)
  claim seating.candidates.all_distinct(row => row.player)
}

proof fn nobody_is_worse_off(a: Contest, before: Seating, b: Contest, after: Seating) {
  require has_no_new_rivals(a, b), is_seating_of(before, a), is_seating_of(after, b)
  claim keeps_rows(a, before.candidates, b, after.candidates)

  prove every had: List<Contender> {
    every has: List<Contender> {
      if a.lists(had)
          and are_rows_of(before.candidates, had, a.qualifying.seats)
          and b.lists(has)
          and are_rows_of(after.candidates, has, b.qualifying.seats) {
        keeps_rows(a, before.candidates, b, after.candidates)
      }
    }
  } by {
    rows_are_kept(a, had, before.candidates, b, has, after.candidates)
  }
}

proof fn rows_are_kept(
  a: Contest,
  had: [Contender],
  old_rows: [Candidate],
  b: Contest,
  has: [Contender],
  new_rows: [Candidate],
) {
  require has_no_new_rivals(a, b), a.lists(had), b.lists(has)
  require are_rows_of(old_rows, had, a.qualifying.seats),
    are_rows_of(new_rows, has, b.qualifying.seats)
  claim keeps_rows(a, old_rows, b, new_rows)

  prove every at, was in old_rows {
    new_rows.any(
      now => now.has_figures_of(was)
        and if a.obstacle(was.player) == b.obstacle(was.player) {
          now.status.is_no_worse_than(was.status)
        }
    )
  } by {
    prove a.is_row(had[at]),
      is_same_for(a, b, was.player),
      has.map(row => row.player).has(was.player)
    if has.map(row => row.player).find(was.player) is some(found) {
      spec now = new_rows[found]
      spec a_ticks = a.ledger.ticks_of(was.player, a.day())
      spec b_ticks = b.ledger.ticks_of(was.player, b.day())
      prove b.is_row(has[found]), now.player == was.player
      compare_as_ticks(a.ledger.scale, was.points, a_ticks, b.ledger.scale, now.points, b_ticks)
      compare_as_ticks(b.ledger.scale, now.points, b_ticks, a.ledger.scale, was.points, a_ticks)
      status_is_no_worse(a, had, had[at], was.status, b, has, has[found], now.status)
    }
  }
}

spec fn is_ahead(contest: Contest, rival: Text, player: Text) -> Bool {
  contest.obstacle(rival) is none and contest.key(rival).precedes(contest.key(player))
}

spec fn is_ahead_or_level(contest: Contest, rival: Text, player: Text) -> Bool {
  contest.obstacle(rival) is none and not contest.key(player).precedes(contest.key(rival))
}

spec fn is_alternate(contest: Contest, players: [Text], player: Text) -> Bool {
  players.count(rival => is_ahead(contest, rival, player)) >= contest.qualifying.seats
}

// Counting places is counting players.
proof fn places_are_players(contest: Contest, listed: [Contender], row: Contender) {
  spec players = listed.map(each => each.player)

  require contest.lists(listed), listed.has(row)

  claim ahead_of(eligible_places(listed), row.place)
    == players.count(rival => is_ahead(contest, rival, row.player))
  claim ahead_of(eligible_places(listed), row.place + 1)
    == players.count(rival => is_ahead_or_level(contest, rival, row.player))

  count_same(
    listed,
    each => each.obstacle is none and each.place < row.place,
    each => is_ahead(contest, each.player, row.player),
  )
  count_same(
    listed,
    each => each.obstacle is none and each.place < row.place + 1,
    each => is_ahead_or_level(contest, each.player, row.player),
  )
}

proof fn alternates_are_players(contest: Contest, listed: [Contender], row: Contender) {
  spec players = listed.map(each => each.player)
  spec eligible = eligible_places(listed)
  spec seats = contest.qualifying.seats

  require contest.lists(listed), listed.has(row)

  claim eligible.count(other => other < row.place and ahead_of(eligible, other) >= seats)
    == players.count(
      rival => is_ahead(contest, rival, row.player) and is_alternate(contest, players, rival)
    )

  prove every each in listed {
    (ahead_of(eligible, each.place) >= seats) == is_alternate(contest, players, each.player)
  } by {
    places_are_players(contest, listed, each)
  }

  count_same(
    listed,
    each => each.obstacle is none
      and each.place < row.place
      and ahead_of(eligible, each.place) >= seats,
    each => is_ahead(contest, each.player, row.player)
      and is_alternate(contest, players, each.player),
  )
}

proof fn no_more_are_ahead(
  a: Contest,
  old_list: [Contender],
  b: Contest,
  new_list: [Contender],
  player: Text,
) {
  spec had = old_list.map(each => each.player)
  spec has = new_list.map(each => each.player)

  require has_no_new_rivals(a, b), a.has_players(had), b.has_players(has)

  claim has.count(rival => is_ahead(b, rival, player))
    <= had.count(rival => is_ahead(a, rival, player))
  claim has.count(rival => is_ahead_or_level(b, rival, player))
    <= had.count(rival => is_ahead_or_level(a, rival, player))

  distinct_count_is_no_more(
    has,
    rival => is_ahead(b, rival, player),
    had,
    rival => is_ahead(a, rival, player),
  )
  distinct_count_is_no_more(
    has,
    rival => is_ahead_or_level(b, rival, player),
    had,
    rival => is_ahead_or_level(a, rival, player),
  )
}

proof fn no_more_are_alternates(
  a: Contest,
  old_list: [Contender],
  b: Contest,
  new_list: [Contender],
  player: Text,
) {
  spec had = old_list.map(each => each.player)
  spec has = new_list.map(each => each.player)

  require has_no_new_rivals(a, b), a.has_players(had), b.has_players(has)

  claim has.count(rival => is_ahead(b, rival, player) and is_alternate(b, has, rival))
    <= had.count(rival => is_ahead(a, rival, player) and is_alternate(a, had, rival))

  prove every rival in has {
    if is_alternate(b, has, rival) { is_alternate(a, had, rival) }
  } by {
    no_more_are_ahead(a, old_list, b, new_list, rival)
  }

  distinct_count_is_no_more(
    has,
    rival => is_ahead(b, rival, player) and is_alternate(b, has, rival),
    had,
    rival => is_ahead(a, rival, player) and is_alternate(a, had, rival),
  )
}

proof fn status_is_no_worse(
  a: Contest,
  had: [Contender],
  was: Contender,
  old_status: Status,
  b: Contest,
  has: [Contender],
  now: Contender,
  new_status: Status,
) {
  require has_no_new_rivals(a, b), a.lists(had), b.lists(has)
  require had.has(was), has.has(now), was.player == now.player
  require is_due(old_status, was, eligible_places(had), a.qualifying.seats)
  require is_due(new_status, now, eligible_places(has), b.qualifying.seats)

  claim if was.obstacle == now.obstacle { new_status.is_no_worse_than(old_status) }

  places_are_players(a, had, was)
  places_are_players(b, has, now)
  alternates_are_players(a, had, was)
  alternates_are_players(b, has, now)  // Both statuses are now in terms of the same players.
  no_more_are_ahead(a, had, b, has, was.player)
  no_more_are_alternates(a, had, b, has, was.player)
}
