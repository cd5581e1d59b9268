// Why a championship's list only goes by results that were in by its cutoff. Two ledgers that agree
// on those give each player the same rank, Events and obstacle, and put them in the same order.
//
// The two ledgers may have different scales, so each side's ticks are multiplied by the other's.
import ../best { beats_singly, best_sum, single, single_is_the_gain, singles }
import ../contenders { Contest }
import ../history { Event }
import ../ledger { Ledger, live_worths }
import ../protection { absences_of, kept_rank, latest_of }
import ../ranking { rank_of }
import ../scale { scales_keep_order }
import ./counting { distinct_count_is_no_more }
import ./extra_results { best_results_are_no_lower, is_sound }
import ./finishes { is_finish, wins_by_events }

// Every event in `ours` that has a finish by the end of `day` is in `theirs` too.
pub spec fn shares_results(ours: [Event], theirs: [Event], day: Int) -> Bool {
  every event in ours {
    if event.finish.size > 0 and event.last_day.day_number() <= day { theirs.has(event) }
  }
}

pub spec fn agree_by(a: Ledger, a_events: [Event], b: Ledger, b_events: [Event], day: Int) -> Bool {
  identical(a.rules, b.rules)
    and is_sound(a, a_events)
    and is_sound(b, b_events)
    and shares_results(a_events, b_events, day)
    and shares_results(b_events, a_events, day)
}

// The two have the same days, protected players, absences and qualifying rules, but for `declined`.
pub spec fn have_same_terms(a: Contest, b: Contest) -> Bool {
  a.absences == b.absences
    and a.event.first_day == b.event.first_day
    and a.event.last_day == b.event.last_day
    and a.event.protected == b.event.protected
    and a.qualifying.cutoff == b.qualifying.cutoff
    and a.qualifying.seats == b.qualifying.seats
    and a.qualifying.min_events == b.qualifying.min_events
    and a.qualifying.since == b.qualifying.since
    and a.qualifying.playoff == b.qualifying.playoff
}

pub spec fn has_early_absences(contest: Contest) -> Bool {
  every player: Text {
    away = absences_of(contest.absences, player)
    if contest.event.protects(player) and latest_of(away, contest.event.first_day) is some(at) {
      away[at].first_day <= contest.qualifying.cutoff
    }
  }
}

pub spec fn is_same_for(a: Contest, b: Contest, player: Str) -> Bool {
  a.rank(player) == b.rank(player)
    and a.better_rank(player) == b.better_rank(player)
    and a.events(player) == b.events(player)
    and a.ledger.ticks_of(player, a.day()) * b.ledger.scale.ties.value()
      == b.ledger.ticks_of(player, b.day()) * a.ledger.scale.ties.value()
}

pub spec fn have_same_order(a: Contest, b: Contest) -> Bool {
  every one: Text {
    every other: Text {
      a.key(one).precedes(a.key(other)) == b.key(one).precedes(b.key(other))
    }
  }
}

pub proof fn contests_agree(a: Contest, a_events: [Event], b: Contest, b_events: [Event]) {
  require agree_by(a.ledger, a_events, b.ledger, b_events, a.day())
  require have_same_terms(a, b), has_early_absences(a)

  claim every player: Text { is_same_for(a, b, player) }
  claim have_same_order(a, b)

  spec day = a.day()
  prove every player: Text { is_same_for(a, b, player) } by {
    same_player(a, a_events, b, b_events, player)
  }

  prove every one: Text {
    every other: Text {
      a.key(one).precedes(a.key(other)) == b.key(one).precedes(b.key(other))
    }
  } by {
    same_totals_order(a.ledger, a_events, b.ledger, b_events, one, other, day)
    same_totals_order(a.ledger, a_events, b.ledger, b_events, other, one, day)
    same_singles_order(a.ledger, a_events, b.ledger, b_events, one, other, day)
    same_singles_order(a.ledger, a_events, b.ledger, b_events, other, one, day)
  }
}

proof fn same_player(a: Contest, a_events: [Event], b: Contest, b_events: [Event], player: Text) {
  require agree_by(a.ledger, a_events, b.ledger, b_events, a.day())
  require have_same_terms(a, b), has_early_absences(a)
  claim is_same_for(a, b, player)

  spec away = absences_of(a.absences, player)
  same_best(a.ledger, a_events, b.ledger, b_events, player, a.day(), a.ledger.rules.best_results)
  same_rank(a.ledger, a_events, b.ledger, b_events, player, a.day())
  if a.event.protects(player) and latest_of(away, a.event.first_day) is some(at) {
    spec eve = away[at].first_day.day_number() - 1
    prove eve <= a.day()
    same_rank(a.ledger, a_events, b.ledger, b_events, player, eve)
    prove kept_rank(a.ledger, away[at]) == kept_rank(b.ledger, away[at])
  }

  prove a.better_rank(player) == b.better_rank(player)
  spec since = a.qualifying.since?.day_number()
  wins_by_events(a.ledger, a_events, player, since, a.day())
  wins_by_events(b.ledger, b_events, player, since, a.day())
  prove a_events.all_distinct(event => event), b_events.all_distinct(event => event)
  spec day = a.day()
  distinct_count_is_no_more(
    a_events,
    event => is_finish(event, player, since, day),
    b_events,
    event => is_finish(event, player, since, day),
  )
  distinct_count_is_no_more(
    b_events,
    event => is_finish(event, player, since, day),
    a_events,
    event => is_finish(event, player, since, day),
  )
  prove a.events(player) == b.events(player)
}

spec fn worths(ledger: Ledger, player: Str, day: Int) -> [Int] {
  live_worths(ledger.rules, ledger.finished_by(player, day), day)
}

proof fn same_best(
  a: Ledger,
  a_events: [Event],
  b: Ledger,
  b_events: [Event],
  player: Str,
  day: Int,
  count: Int,
) {
  require agree_by(a, a_events, b, b_events, day)
  claim best_sum(worths(a, player, day), count) * b.scale.ties.value()
    == best_sum(worths(b, player, day), count) * a.scale.ties.value()

  best_results_are_no_lower(a, a_events, b, b_events, player, day, count)
  best_results_are_no_lower(b, b_events, a, a_events, player, day, count)
}

proof fn same_totals_order(
  a: Ledger,
  a_events: [Event],
  b: Ledger,
  b_events: [Event],
  one: Text,
  other: Text,
  day: Int,
) {
  require agree_by(a, a_events, b, b_events, day)
  claim (a.ticks_of(one, day) > a.ticks_of(other, day))
    == (b.ticks_of(one, day) > b.ticks_of(other, day))
  claim (a.ticks_of(one, day) > 0) == (b.ticks_of(one, day) > 0)

  same_best(a, a_events, b, b_events, one, day, a.rules.best_results)
  same_best(a, a_events, b, b_events, other, day, a.rules.best_results)
  scales_keep_order(
    a.ticks_of(one, day),
    a.ticks_of(other, day),
    a.scale.ties.value(),
    b.ticks_of(one, day),
    b.ticks_of(other, day),
    b.scale.ties.value(),
  )
}

proof fn same_rank(
  a: Ledger,
  a_events: [Event],
  b: Ledger,
  b_events: [Event],
  player: Text,
  day: Int,
) {
  require agree_by(a, a_events, b, b_events, day)
  claim rank_of(a, player, day) == rank_of(b, player, day)

  prove every other: Text {
    (a.ticks_of(other, day) > a.ticks_of(player, day))
      == (b.ticks_of(other, day) > b.ticks_of(player, day))
  } by {
    same_totals_order(a, a_events, b, b_events, other, player, day)
  }

  same_totals_order(a, a_events, b, b_events, player, player, day)
  rank_is_no_worse(a, b, player, day)
  rank_is_no_worse(b, a, player, day)
}

proof fn rank_is_no_worse(a: Ledger, b: Ledger, player: Text, day: Int) {
  require every other: Text {
    if a.ticks_of(other, day) > a.ticks_of(player, day) {
      b.ticks_of(other, day) > b.ticks_of(player, day)
    }
  }

  claim if rank_of(a, player, day) is some(ours) and rank_of(b, player, day) is some(theirs) {
    ours <= theirs
  }

  spec a_players = a.results.entry_list().map(entry => entry.key)
  spec b_players = b.results.entry_list().map(entry => entry.key)

  distinct_count_is_no_more(
    a_players,
    other => a.ticks_of(other, day) > a.ticks_of(player, day),
    b_players,
    other => b.ticks_of(other, day) > b.ticks_of(player, day),
  )

  // Each rank counts the players who are ahead, in its own ledger.
  prove if rank_of(a, player, day) is some(ours) {
    ours == 1 + a_players.count(other => a.ticks_of(other, day) > a.ticks_of(player, day))
  }

  prove if rank_of(b, player, day) is some(theirs) {
    theirs == 1 + b_players.count(other => b.ticks_of(other, day) > b.ticks_of(player, day))
  }
}

proof fn same_single(
  a: Ledger,
  a_events: [Event],
  b: Ledger,
  b_events: [Event],
  player: Text,
  day: Int,
  at: Int,
) {
  require agree_by(a, a_events, b, b_events, day)
  claim single(singles(worths(a, player, day)), at) * b.scale.ties.value()
    == single(singles(worths(b, player, day)), at) * a.scale.ties.value()

  same_best(a, a_events, b, b_events, player, day, at)
  same_best(a, a_events, b, b_events, player, day, at + 1)
  single_is_the_gain(worths(a, player, day), at)
  single_is_the_gain(worths(b, player, day), at)  // So both sides are differences of those sums.
}

proof fn same_singles_order(
  a: Ledger,
  a_events: [Event],
  b: Ledger,
  b_events: [Event],
  one: Text,
  other: Text,
  day: Int,
) {
  spec a_one = singles(worths(a, one, day))
  spec a_other = singles(worths(a, other, day))
  spec b_one = singles(worths(b, one, day))
  spec b_other = singles(worths(b, other, day))

  require agree_by(a, a_events, b, b_events, day)

  claim beats_singly(a_one, a_other) == beats_singly(b_one, b_other)

  prove every at: Int {
    (single(a_one, at) > single(a_other, at)) == (single(b_one, at) > single(b_other, at))
      and (single(a_one, at) == single(a_other, at)) == (single(b_one, at) == single(b_other, at))
  } by {
    same_single(a, a_events, b, b_events, one, day, at)
    same_single(a, a_events, b, b_events, other, day, at)
  }
}
