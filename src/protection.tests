import ./circuit { Circuit }
import ./history { History, Qualifying }
import ./names { Name }
import ./samples {
  away, day, finals, lasting_through, played, protecting, sample_history, upcoming,
}
import ./sketches { Few, Short, Window }

// Ann and Bo are first and second on day 0, and have no points left by day 200.
fn after_cup(later: List<Event>, absences: List<Absence>) -> Circuit {
  Circuit.replay(sample_history([played("Cup", 0, "Ann Bo")] + later, absences))
}

// Returns why Bo can't enter events on these days on a protected rank.
fn verdict(days: [Int], absences: List<Absence>) -> Text {
  _ = after_cup(
    days.map(on => protecting("Bo", upcoming("Day {on}", on, "Bo"))),
    absences,
  ) catch e {
    return "{e}"
  }

  "accepted"
}

test "a protected rank is good for a few entries, soon after the return" {
  absent: List<Absence> = [away("Bo", 10, 300)]
  expect verdict([301, 390], absent) == "accepted"
  expect verdict([391], absent) == "Day 391: Bo has been back for too long to use a protected rank"
  expect verdict([303, 301, 302], absent) == "Day 303: Bo has no protected entries left"
  expect verdict([9], absent) == "Day 9: Bo isn't back from an approved absence"
  expect verdict([301], []) == "Day 301: Bo isn't back from an approved absence"
  expect verdict([301], [away("Bo", 201, 300)]) == "Day 301: Bo had no rank to protect"
  expect verdict([301], [away("Bo", 200, 300)]) == "accepted"
}

test "each absence has its own entries, and unused ones don't carry over" {
  absent: List<Absence> = [away("Bo", 30, 40), away("Bo", 10, 20)]
  expect verdict([21, 22, 41, 42], absent) == "accepted"
  expect verdict([41, 42, 43], absent) == "Day 43: Bo has no protected entries left"
}

fn Circuit.in_force(self, on: Int) -> Text {
  @protected_ranks(day(on))
    .map(row => "{row.player} at {row.rank}: {row.entries_left} in {row.days_left} days")
    .join(", ")
}

test "the protected ranks for a date count the entries made by then" {
  circuit = after_cup(
    [protecting("Bo", played("A", 305, "Bo")), protecting("Bo", played("B", 310, "Bo"))],
    [away("Bo", 10, 300), away("Ann", 10, 300)],
  )
  expect circuit.in_force(300) == ""
  expect circuit.in_force(301) == "Ann at 1: 2 in 89 days, Bo at 2: 2 in 89 days"
  expect circuit.in_force(305) == "Ann at 1: 2 in 85 days, Bo at 2: 1 in 85 days"
  expect circuit.in_force(390) == "Ann at 1: 2 in 0 days"
  expect circuit.in_force(391) == ""
}

test "the days left stop before the next absence, if that's sooner than the limit" {
  later: List<Event> = [played("Side", 0, "Di Ed Cy"), protecting("Bo", upcoming("A", 57, "Bo"))]
  circuit = after_cup(later, [
    away("Ann", 10, 40),
    away("Bo", 10, 40),
    away("Cy", 10, 40),
    away("Ann", 51, 400),
    away("Bo", 66, 67),
    away("Bo", 61, 62),
    away("Cy", each(131, 132, 200), 210),
  ])
  expect circuit.in_force(50)
    == "Ann at 1: 2 in 0 days, Bo at 3: 2 in 10 days, Cy at 5: 2 in 80 days"
}

// Returns a player's absences from day 1 on, given how long each lasts and how long they're back.
fn in_turn(player: Name, spells: [(Few, Window)]) -> List<Absence> {
  var absences = List<Absence>(), first = 1
  for (days_away, days_back) in spells {
    absences.push(away(player, first, first + days_away - 1))
    first += days_away + days_back
  }

  absences
}

test "an entry can be booked on each of the days left, and not on the next" (
  anns: Short<(Few, Window)>,
  bos: Short<(Few, Window)>,
  within_days: Window,
) {
  absences = in_turn("Ann", anns) + in_turn("Bo", bos).reversed()
  var history = sample_history([played("Cup", 0, "Ann Bo")], absences)
  history.rules.protection.within_days = within_days
  circuit = Circuit.replay(history)
  for on in 0..50 {
    for row in circuit.protected_ranks(day(on)) {
      for wait in 0..=row.days_left + 1 {
        booking = protecting(row.player, upcoming("Extra", on + wait, row.player))
        booked = History { ..history, events: history.events + [booking] }
        if wait <= row.days_left {
          expect Circuit.replay(booked) succeeds
        } else {
          expect Circuit.replay(booked) fails
        }
      }
    }
  }
}

fn Circuit.bookings(self, on: Int) -> Text {
  @protected_ranks(day(on))
    .map(row => "{row.player}: {row.booked} of {row.entries_left}")
    .join(", ")
}

test "later events are booked, played or not, unless they follow another absence" {
  later: List<Event> = [
    protecting("Ann", lasting_through(23, upcoming("Weekend", 22, "Ann Bo"))),
    protecting("Ann", played("Next", 29, "Bo Ann")),
    protecting("Ann", upcoming("Spring", 64, "Ann Bo")),
  ]
  circuit = after_cup(later, [away("Ann", 4, 19), away("Ann", 40, 58), away("Bo", 4, 19)])
  expect circuit.bookings(21) == "Ann: 2 of 2, Bo: 0 of 2"
  expect circuit.bookings(each(22, 28)) == "Ann: 1 of 1, Bo: 0 of 2"
  expect circuit.bookings(29) == "Bo: 0 of 2"
  expect circuit.bookings(59) == "Ann: 1 of 2, Bo: 0 of 2"
}

test "a protected rank changes nobody's points or rank" {
  back = played("Back", 301, "Cy Bo")
  expect after_cup([protecting("Bo", back)], [away("Bo", 10, 300)]).standings(day(301))
    == after_cup([back], []).standings(day(301))
}

fn Circuit.entry_list(self, event_name: Str) -> Text {
  @entries(event_name)
    .map(row => {
      :invitation(is_invited) = row.admission else panic("it isn't a championship")
      "{row.player} {row.rank else 0} {row.is_protected} {row.division else "-"} {is_invited}"
    })
    .join(", ")
}

test "a protected rank decides the entry order, the division and the invitation" {
  summer = played("Summer", 250, "Cy Di Ed")
  next = upcoming("Next", 301, "Al Ed Bo Di")
  expect after_cup([summer, protecting("Bo", next)], [away("Bo", 10, 300)]).entry_list("Next")
    == "Di 2 false A true, Bo 2 true A true, Ed 3 false B false, Al 0 false B false"
  expect after_cup([summer, next], [away("Bo", 10, 300)]).entry_list("Next")
    == "Di 2 false A true, Ed 3 false B false, Al 0 false B false, Bo 0 false B false"
}

test "a player who has climbed past a protected rank enters on their own" {
  later: List<Event> = [played("Back", 301, "Bo"), protecting("Bo", upcoming("Next", 302, "Bo"))]
  expect after_cup(later, [away("Bo", 10, 300)]).entry_list("Next") == "Bo 1 false A true"
}

test "an entry list goes by the eve, and not by the event's own results" {
  bowl = lasting_through(each(5, 7), played("Bowl", 5, "Cy Di Bo"))
  expect after_cup([bowl], []).entry_list("Bowl")
    == "Bo 2 false A true, Cy 0 false B false, Di 0 false B false"
}

test "an entry list has what ended on the eve, and nothing that ended later" {
  bowl = lasting_through(7, upcoming("Bowl", 5, "Cy Bo"))
  expect after_cup([bowl, played("Side", 4, "Cy")], []).entry_list("Bowl")
    == "Cy 1 false A true, Bo 3 false B false"
  expect after_cup([bowl, played("Side", each(5, 6, 7), "Cy")], []).entry_list("Bowl")
    == "Bo 2 false A true, Cy 0 false B false"
}

test "a protected entry is dated by its event's first day" {
  long = protecting("Bo", lasting_through(395, upcoming("Long", 390, "Bo")))
  circuit = after_cup([long], [away("Bo", 10, 300)])
  expect circuit.entry_list("Long") == "Bo 2 true A true"
  expect circuit.in_force(389) == "Bo at 2: 2 in 1 days"
  expect circuit.in_force(390) == "Bo at 2: 1 in 0 days"
}

test "the rank that's protected is the one from the day before the absence" {
  expect after_cup([played("Side", 9, "Cy")], [away("Bo", 10, 20)]).in_force(21)
    == "Bo at 3: 2 in 89 days"
  expect after_cup([played("Side", each(10, 20), "Cy")], [away("Bo", 10, 20)]).in_force(21)
    == "Bo at 2: 2 in 89 days"
}

test "a protected rank may be good for longer than the calendar" {
  var history = sample_history([played("Cup", 0, "Ann Bo")], [away("Bo", 10, 20)])
  history.rules.protection.within_days = Int.max_value()
  expect Circuit.replay(history).in_force(21) == "Bo at 2: 2 in {Int.max_value() - 1} days"
}

test "a championship spends a protected entry as any event does, even if the player isn't entered" {
  bare = finals(30, Qualifying { cutoff: day(25), seats: 1, declined: ["Bo"] }, ["Bo"])
  event = each(bare, Event { ..bare, entrants: ["Ann"] }, Event { ..bare, finish: [["Ann"]] })
  circuit = after_cup([event], [away("Bo", 10, 20)])
  expect circuit.bookings(29) == "Bo: 1 of 2"
  expect circuit.bookings(30) == "Bo: 0 of 1"
  expect after_cup([event], []) fails Refused { player: "Bo", reason: :not_back, .. }

  earlier = [21, 22].map(on => protecting("Bo", upcoming("Day {on}", on, "Bo")))
  expect after_cup(earlier + [event], [away("Bo", 10, 20)]) fails Refused {
    event: "Finals",
    player: "Bo",
    reason: :used_up,
  }
}

test "a championship's protected rank comes from an absence that had begun by the cutoff" {
  bare = finals(30, Qualifying { cutoff: day(10), seats: 1 }, ["Bo"])
  player: Name = each("Bo", "Cy")
  event = each(bare, Event { ..bare, entrants: [player] }, Event { ..bare, finish: [[player]] })
  expect after_cup([event], [away("Bo", 10, 20), away("Bo", 31, 40), away("Ann", 11, 20)]) succeeds

  late: List<Absence> = each([away("Bo", 11, 20)], [away("Bo", 2, 5), away("Bo", 11, 20)])
  expect after_cup([event], late) fails Refused {
    event: "Finals",
    player: "Bo",
    reason: :after_cutoff,
  }
}
