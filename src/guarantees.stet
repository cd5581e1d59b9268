// The rules that span several of a Circuit's calls, or compare two Circuits. They're never built.
part of circuit

// An event's value depends on nothing but the rules, its own first day and players, and the events
// that had ended before it began. Other events, absences and the order of the file don't matter.
pub proof fn value_goes_by_earlier_events(a: Circuit, b: Circuit, event: Event) {
  require identical(a.ledger.rules, b.ledger.rules)
  require every each in a.events {
    if each.last_day < event.first_day { b.events.has(each) }
  }

  require every each in b.events {
    if each.last_day < event.first_day { a.events.has(each) }
  }

  claim a.ledger.value_of(event) == b.ledger.value_of(event)

  extra_results.value_is_the_same(a.ledger, a.events, b.ledger, b.events, event)
}

// A played event's value is its base plus what its payouts say that each player adds.
pub proof fn value_is_base_plus_adds(circuit: Circuit, event_name: Str) {
  claim if circuit.value(event_name) returns value
      and circuit.payouts(event_name) returns rows
      and circuit.event(event_name).finish.size > 0 {
    value.value() == circuit.ledger.rules.field.base_percent + rows.sum(row => row.adds)
  }
}

// Who's a newcomer goes by the events that a player had finished, whatever those paid.
pub proof fn newcomers_add_their_rate(circuit: Circuit, event: Event, player: Text) {
  spec field = circuit.ledger.rules.field
  spec eve = event.first_day.day_number() - 1
  spec adds = circuit.ledger.strength_of(player, eve)
  spec band = circuit.ledger.band_of(player, eve)
  spec finished = circuit.events.count(
    each => each.tie_of(player) is not none and each.last_day < event.first_day
  )

  claim if field.newcomers is some(newcomers) and finished < newcomers.events {
    adds == min(newcomers.percent, band)
  } else {
    adds == band
  }

  // The rate is flat, however lucky a newcomer was, if a band from 0 points adds at least as much.
  claim if field.newcomers is some(newcomers)
      and finished < newcomers.events
      and field.bands.first() is some(lowest)
      and lowest.from_points.units == 0
      and newcomers.percent <= lowest.percent {
    adds == newcomers.percent
  }

  finishes.wins_by_events(circuit.ledger, circuit.events, player, none, eve)
  prove every high in 0..field.bands.size { field.bands[0].percent <= field.bands[high].percent }
}

// Extra results lower nobody's total, while everyone's other finishes and ties stay as they were.
pub proof fn extra_results_never_lower(before: Circuit, after: Circuit, date: Date) {
  spec day = date.day_number()

  require identical(before.ledger.rules, after.ledger.rules)
  require keeps_results(before.events, after.events, day)

  claim if before.standings(date) returns old_rows and after.standings(date) returns new_rows {
    every was in old_rows {
      new_rows.any(now => now.player == was.player and now.points.is_at_least(was.points))
    }
  }

  if before.standings(date) returns old_rows and after.standings(date) returns new_rows {
    prove every was in old_rows {
      new_rows.any(now => now.player == was.player and now.points.is_at_least(was.points))
    } by {
      spec (a, b) = (before.ledger, after.ledger)
      spec (had, has) = (a.ticks_of(was.player, day), b.ticks_of(was.player, day))
      extra_results.total_is_no_lower(a, before.events, b, after.events, was.player, day)
      if new_rows.first_where(now => now.player == was.player) is some(now) {
        scale.compare_as_ticks(b.scale, now.points, has, a.scale, was.points, had)
      }
    }
  }
}

// The rule above leaves out a result that takes a place or a share from someone else, since later
// events may then be worth less. That's the only way for it to do harm: wherever a player's new
// result places, their total is no lower on any day while their other results keep their awards.
pub proof fn total_only_falls_through_other_awards(
  before: Ledger,
  after: Ledger,
  player: Str,
  at: Size,
  day: Int,
) {
  spec had = before.wins(player)
  spec has = after.wins(player)

  require identical(before.rules, after.rules)
  require at < has.size, had == has[..at] + has[at + 1..]

  claim after.total(player, day).value() >= before.total(player, day).value()

  spec front = live_worths(after.rules, has[..at].filter(each => each.ended <= day), day)
  spec extra = live_worths(after.rules, [has[at]].filter(each => each.ended <= day), day)
  spec back = live_worths(after.rules, has[at + 1..].filter(each => each.ended <= day), day)
  prove has == has[..at] + [has[at]] + has[at + 1..]
  prove live_worths(after.rules, after.finished_by(player, day), day) == front + extra + back
  prove live_worths(after.rules, before.finished_by(player, day), day) == front + back
  if extra.size > 0 {
    best.left_out_or_chosen(front, extra[0], back, after.rules.best_results)
  }
}

// However the absences are found, nobody enters on a protected rank who hasn't just had one, and
// nobody does it more often than all of their absences allow.
pub proof fn protection_is_earned(circuit: Circuit, player: Text) {
  spec limits = circuit.ledger.rules.protection

  claim every event in circuit.events {
    if event.protects(player) {
      circuit.absences.any(absence => {
        absence.player == player
          and absence.last_day < event.first_day
          and event.first_day.day_number() <= absence.last_day.day_number() + limits.within_days
      })
    }
  }

  claim circuit.events.count(event => event.protects(player))
    <= limits.entries * circuit.absences.count(absence => absence.player == player)

  protection.entries_are_limited(circuit.ledger, circuit.absences, circuit.events, player)
}

// Say that a player is entered in more events on the protected rank that a row shows. The rules
// allow that exactly if the row has that many entries left that aren't booked.
pub proof fn unbooked_entries_can_be_booked(
  circuit: Circuit,
  date: Date,
  row: ProtectedRank,
  more: [Event],
) {
  spec away = absences_of(circuit.absences, row.player)
  spec limits = circuit.ledger.rules.protection

  require circuit.is_in_force(row, date)
  require protection.are_entries_in_time(more, row.player, away, date, limits.within_days)

  claim are_allowed(circuit.ledger, circuit.absences, circuit.events + more)
    == (more.size <= row.entries_left - row.booked)

  spec entered = entries_on(circuit.events, row.player, away, latest_of(away, date) else 0)
  prove entered.size == limits.entries - row.entries_left + row.booked
  protection.more_entries_are_allowed(
    circuit.protections, circuit.ledger, circuit.absences, circuit.events, row.player, date, more,
  )
}

// From a row's date on, a booking is in time for its protected rank on just the days that it has
// left. Its player doesn't go away on any of them.
pub proof fn days_left_can_be_booked(
  circuit: Circuit,
  date: Date,
  row: ProtectedRank,
  booking: Event,
) {
  spec away = absences_of(circuit.absences, row.player)
  spec limits = circuit.ledger.rules.protection
  spec last_day = date.day_number() + row.days_left

  require circuit.is_in_force(row, date)

  claim if booking.protected.size == 1
      and booking.protects(row.player)
      and booking.qualifying is none
      and booking.first_day >= date {
    protection.are_entries_in_time([booking], row.player, away, date, limits.within_days)
      == (booking.first_day.day_number() <= last_day)
  }

  claim every absence in away {
    absence.first_day <= date or absence.first_day.day_number() > last_day
  }
}

// An event that has ended is either listed as not counted, and then nobody's total has a result
// from it, or it isn't, and then all of its players' do.
pub proof fn ended_event_is_counted_or_listed(circuit: Circuit, date: Date, event: Event) {
  spec day = date.day_number()

  require circuit.events.has(event), event.last_day <= date

  claim if circuit.not_counted(date) returns listed {
    every player: Text {
      circuit.ledger.finished_by(player, day).any(win => win.event == event.name)
        == (not listed.has(event) and event.field().any(name => name == player))
    }
  }

  prove every player: Text {
    circuit.ledger.finished_by(player, day).any(win => win.event == event.name)
      == (event.finish.size > 0 and event.field().any(name => name == player))
  } by {
    finishers_are_counted(circuit.ledger, circuit.events, event, player, day)
  }
}

// The line that a target aims at is a total in today's standings, and those who are invited there
// are just those who reach it.
pub proof fn line_is_todays(circuit: Circuit, event_name: Str, today: Date) {
  claim if circuit.chase(event_name, today) returns chase
      and circuit.standings(today) returns rows {
    (chase.line is none) == (rows.size < circuit.ledger.rules.invitations)
      and if chase.line is some(line) {
        rows.any(row => row.is_invited and line.is_at_least(row.points))
          and every row in rows { row.is_invited == row.points.is_at_least(line) }
      }
  }

  if circuit.chase(event_name, today) returns chase and circuit.standings(today) returns rows {
    spec day = today.day_number()
    spec known = circuit.ledger.as_of(day)
    played_out.as_of_has_the_totals(circuit.ledger, known, day)
    if chase.line is some(line) {
      line_divides_standings(circuit.ledger, known, day, line, rows)
    }
  }
}

// Say that the event is played out, with no other new results, and a player finishes alone in some
// place. They're then on or above today's line exactly if their target said that they would be.
pub proof fn target_comes_true(
  circuit: Circuit,
  event_name: Str,
  today: Date,
  later: Circuit,
  played: Event,
  player: Text,
  place: Int,
) {
  spec done = played_out.finished_events(circuit.events, today.day_number())

  require identical(circuit.ledger.rules, later.ledger.rules)
  require circuit.event(event_name) returns planned and played.plays_out(planned)
  require played.has_alone_in(place, player), later.events.has(played)
  require every each in done { later.events.has(each) }
  require every each in later.events { each.finish.size == 0 or each == played or done.has(each) }

  claim if circuit.chase(event_name, today) returns chase
      and later.standings(played.last_day) returns rows {
    every row in chase.targets {
      if row.player == player {
        row.need.is_met_by(place) == rows.any(
          now => now.player == player
            and (chase.line is not some(line) or now.points.is_at_least(line))
        )
      }
    }
  }

  if circuit.chase(event_name, today) returns chase
      and later.standings(played.last_day) returns rows {
    spec day = today.day_number()
    spec planned = circuit.event(event_name)
    spec known = circuit.ledger.as_of(day)
    spec expected = target.total_after(known, planned, player, place)
    spec real = later.ledger.ticks_of(player, played.last_day.day_number())
    played_out.as_of_is_sound(circuit.ledger, circuit.events, known, day)
    prove circuit.events.has(planned)
    prove every each in done {
      each.name != played.name and each.last_day <= played.last_day
    }

    played_out.total_is_as_planned(
      known, done, later.ledger, later.events, planned, played, player, place,
    )
    played_out.place_is_in_the_field(played, player, place)
    played_out.same_total_reaches_line(
      known, planned, day, chase, expected, later.ledger.scale, real,
    )
    row_reaches_line(
      later.ledger,
      played.last_day.day_number(),
      rows,
      player,
      chase.line,
      target.reaches_line(known, day, expected),
    )
  }
}

// The two circuits have the same rules and absences, and the same results by a championship's
// cutoff. It has the same days, protected players and qualifying rules in both, apart from who has
// declined.
spec fn agree_by_cutoff(a: Circuit, ours: Contest, b: Circuit, theirs: Contest) -> Bool {
  identical(a.ledger.rules, b.ledger.rules)
    and by_the_cutoff.shares_results(a.events, b.events, ours.day())
    and by_the_cutoff.shares_results(b.events, a.events, ours.day())
    and by_the_cutoff.have_same_terms(ours, theirs)
}

// When more players decline, everyone else keeps their row, with a status that's no worse.
pub proof fn declines_leave_nobody_worse_off(
  before: Circuit,
  after: Circuit,
  event_name: Str,
  was: Event,
  had: Qualifying,
  now: Event,
  has: Qualifying,
) {
  require before.event(event_name) returns event and event == was and was.qualifying == had
  require after.event(event_name) returns event and event == now and now.qualifying == has
  require agree_by_cutoff(before, before.contest(was, had), after, after.contest(now, has))
  require every player in had.declined { has.declined.has(player) }

  claim if before.seats(event_name) returns old_list and after.seats(event_name) returns new_list {
    every row in old_list.candidates {
      has.declined.any(name => name == row.player)
        or new_list.candidates.any(
          kept => kept.has_figures_of(row) and kept.status.is_no_worse_than(row.status)
        )
    }
  }

  if before.seats(event_name) returns old_list and after.seats(event_name) returns new_list {
    spec (a, b) = (before.contest(was, had), after.contest(now, has))
    absences_are_early(before, was, had)
    by_the_cutoff.contests_agree(a, before.events, b, after.events)
    fewer_rivals.others_are_no_worse_off(a, old_list, b, new_list)
  }
}

// Whatever the events that end after the cutoff are, this one among them, the list has the same
// rows, and the same players are ahead of each other or level.
pub proof fn later_results_change_no_seat(
  a: Circuit,
  b: Circuit,
  event_name: Str,
  ours: Event,
  theirs: Event,
  qualifying: Qualifying,
) {
  require a.event(event_name) returns event and event == ours and ours.qualifying == qualifying
  require b.event(event_name) returns event and event == theirs and theirs.qualifying == qualifying
  require agree_by_cutoff(a, a.contest(ours, qualifying), b, b.contest(theirs, qualifying))

  claim by_the_cutoff.have_same_order(a.contest(ours, qualifying), b.contest(theirs, qualifying))
  claim if a.seats(event_name) returns one and b.seats(event_name) returns other {
    every row in one.candidates {
      other.candidates.any(same => same.has_figures_of(row) and same.status == row.status)
    }
  }

  spec (first, second) = (a.contest(ours, qualifying), b.contest(theirs, qualifying))
  absences_are_early(a, ours, qualifying)
  by_the_cutoff.contests_agree(first, a.events, second, b.events)
  if a.seats(event_name) returns one and b.seats(event_name) returns other {
    fewer_rivals.statuses_are_the_same(first, one, second, other)
  }
}
