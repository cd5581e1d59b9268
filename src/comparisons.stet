// How the events of two circuits relate, for the guarantees that compare them. It's never built.
part of history

// This is the same event, and everyone who finished `was` has the same place and the same tie. Any
// other players come below them.
pub spec fn Event.keeps_results_of(self, was: Event) -> Bool {
  @name == was.name
    and @table == was.table
    and @first_day == was.first_day
    and @last_day == was.last_day
    and was.finish.is_prefix_of(@finish)
}

// Every result that `before` has by the end of `day` is in `after` too, which may have any others.
pub spec fn keeps_results(before: [Event], after: [Event], day: Int) -> Bool {
  every was in before {
    if was.finish.size > 0 and was.last_day.day_number() <= day {
      after.any(now => now.keeps_results_of(was))
    }
  }
}

// This is the planned event, and just its players took part.
pub spec fn Event.plays_out(self, planned: Event) -> Bool {
  @name == planned.name
    and @table == planned.table
    and @first_day == planned.first_day
    and @last_day == planned.last_day
    and is_permutation(@field(), planned.field())
}

// The player finished in this place, and not in a tie.
pub spec fn Event.has_alone_in(self, place: Int, player: Str) -> Bool {
  @tie_of(player) is some(at)
    and @finish[at].size == 1
    and place == 1 + @finish[..at].sum(better => better.size)
}
