import ./samples {
  away, day, finals, lasting_through, played, rules_json, sample_history, upcoming,
}

fn with_event(fields: Str) -> Text {
  "\{\"rules\": {rules_json}, \"events\": [\{\"name\": \"Cup\", \"table\": \"open\", {fields}}]}"
}

const one_day = `"first_day": "2026-01-06", "last_day": "2026-01-06"`

test "a history is read from JSON" {
  expect History.from_json(with_event(one_day + `, "finish": [["Ann"], ["Bo", "Cy"]]`))
    == sample_history([played("Cup", 5, "Ann Bo=Cy")])
}

test "an event needs days in order, and either entrants or a finish" {
  fields = each(
    `"first_day": "2026-01-06", "last_day": "2026-01-05", "finish": [["Ann"]]`,
    `"first_day": "2026-01-06", "last_day": "2026-01-06"`,
    `"first_day": "2026-01-06", "last_day": "2026-01-06", "finish": [["Ann"]], "entrants": ["Ann"]`,
  )
  expect History.from_json(with_event(fields)) fails json.Error { path: "events[0]", .. }
}

test "a place can't be empty" {
  expect History.from_json(with_event(one_day + `, "finish": [["Ann"], []]`)) fails json.Error {
    path: "events[0].finish[1]",
    ..,
  }
}

fn verdict(events: List<Event>, absences: List<Absence> = []) -> Text {
  sample_history(events, absences).check() catch problem { return "{problem}" }
  "accepted"
}

test "events that would count someone twice, or as two people, are refused" {
  cup = played("Cup", 5, "Ann Bo")
  expect verdict([cup, upcoming("Bowl", 9, "Ann Cy")]) == "accepted"
  expect verdict([cup, cup]) == "two events are named Cup"
  expect verdict([played("Cup", 5, "Ann Bo=Ann")]) == "Cup: Ann is listed twice"
  expect verdict([upcoming("Cup", 5, "Bo Bo")]) == "Cup: Bo is listed twice"
  expect verdict([Event { ..cup, protected: ["Bo", "Bo"] }]) == "Cup: Bo is listed twice"
  expect verdict([cup, played("Bowl", 9, "ANN")]) == `"Ann" is also spelled "ANN"`
  expect verdict([cup], [away("Bo ", 7, 8)]) == `"Bo" is also spelled "Bo "`
}

test "a name that's pasted with a no-break space doesn't make a second player" {
  cup = Event { ..played("Cup", 5, "Bo"), finish: [["Ann Lee"], ["Bo"]] }
  bowl = Event { ..played("Bowl", 5, "Bo"), finish: [["Bo"], ["Ann\u{a0}Lee"]] }
  expect sample_history([cup, bowl]).check() fails Problem.two_spellings("Ann Lee", "Ann\u{a0}Lee")
}

test "a name that's typed with a curly apostrophe doesn't make a second player" {
  history = sample_history([played("Early", 5, "O'Neil Bo"), played("Late", 5, "Bo O\u{2019}Neil")])
  expect history.check() fails Problem.two_spellings("O'Neil", "O\u{2019}Neil")
}

test "a Turkish name in capitals doesn't make a second player or a second event" {
  (first, second) = each(("Yılmaz", "YILMAZ"), ("İpek", "ipek"), ("Yılmaz", "Yilmaz"))
  expect verdict([played("One", 5, "{first} Bo"), played("Two", 5, "Bo {second}")])
    == "\"{first}\" is also spelled \"{second}\""
  expect verdict([played("Kış Kupası", 5, "Bo"), played("KIŞ KUPASI", 5, "Bo")])
    == "two events are named KIŞ KUPASI"
}

test "a refusal shows the characters in a name that can't be seen" {
  cup = played("Cup", 5, "Ann Bo")
  expect verdict([cup], [away("Bo\u{a0}", 7, 8)]) == `"Bo" is also spelled "Bo<U+00A0>"`
  expect verdict([played("Bowl", 0, "\u{feff}Bo"), cup]) == `"<U+FEFF>Bo" is also spelled "Bo"`
  expect verdict([cup, played("Cup\u{200b}", 9, "Bo")]) == "two events are named Cup<U+200B>"
  expect verdict([Event { ..cup, protected: ["Bo\u{200e}"] }])
    == "Cup: Bo<U+200E> is protected but not entered"
}

test "an event can only name a known table, and protect its own players" {
  cup = played("Cup", 5, "Ann Bo")
  expect verdict([Event { ..cup, table: "major" }]) == "Cup: there's no table named major"
  expect verdict([Event { ..cup, protected: ["Cy"] }]) == "Cup: Cy is protected but not entered"
}

test "nobody plays on any day of an absence" {
  cup = lasting_through(7, played("Cup", 5, "Ann Bo"))
  bowl = played("Bowl", 10, "Cy")
  expect verdict([cup, bowl], [away("Bo", 0, 4), away("Bo", 8, 9), away("Cy", 0, 9)]) == "accepted"
  expect verdict([cup], [each(away("Bo", 0, 5), away("Bo", 6, 6), away("Bo", 7, 9))])
    == "Cup: Bo is on an approved absence"
}

test "a player's absences need a day between them" {
  expect verdict([played("Cup", 10, "Bo")], [away("Bo", 6, 9), away("Bo", 0, 4)]) == "accepted"
  expect verdict([], [away("Bo", each(0, 3, 5), 9), away("Bo", 0, 4)])
    == "two absences of Bo overlap or touch, so list them as one"
}

test "an absent player has to be in some event's finish or entrants, on any date" {
  events: List<Event> = [played("Opener", 0, "Ann Bo=Di"), upcoming("Next", 22, "Ann Cy")]
  expect verdict(events, [away(each("Ann", "Di", "Cy"), 4, 19)]) == "accepted"
  expect verdict(events, [away("Ann", 4, 19), away("Anne", 4, 19)])
    == "Anne has an absence but is in no event"
  expect verdict(events, [away("ann", 4, 19)]) == `"Ann" is also spelled "ann"`
}

fn with_qualifying(fields: Str) -> Text {
  with_event(one_day + `, "entrants": ["Ann"], "qualifying": {` + fields + "}")
}

test "qualifying rules are read, and only need a cutoff and seats" {
  least = `"cutoff": "2026-01-05", "seats": 1`
  expect History.from_json(with_qualifying(least)).events[0].qualifying
    == Qualifying { cutoff: day(4), seats: 1 }

  rest = `, "min_events": 2, "since": "2026-01-05", "declined": ["Ann"], "playoff": ["Cy", "Bo"]`
  expect History.from_json(with_qualifying(least + rest)).events[0].qualifying == Qualifying {
    cutoff: day(4),
    seats: 1,
    min_events: 2,
    since: day(4),
    declined: ["Ann"],
    playoff: ["Cy", "Bo"],
  }
}

fn refused_at(fields: Str) -> Text {
  _ = History.from_json(with_qualifying(fields)) catch e { return e.path }
  "nowhere"
}

test refused_at {
  `"cutoff": "2026-01-06", "seats": 1`                        => "events[0]"
  `"cutoff": "2026-01-04", "seats": 1, "since": "2026-01-05"` => "events[0].qualifying"
  `"cutoff": "2026-01-05"`                                    => "events[0].qualifying.seats"
  `"cutoff": "2026-01-05", "seats": 0`                        => "events[0].qualifying.seats"
  `"cutoff": "2026-01-05", "seats": 1, "min_events": -1`      => "events[0].qualifying.min_events"
  `"cutoff": "2026-01-05", "seats": 1, "min_events": 0`       => "nowhere"
  `"cutoff": "2026-01-05", "seats": 1, "decline": []`         => "events[0].qualifying.decline"
}

fn verdict_on_lists(declined: List<Name>, playoff: List<Name>) -> Text {
  qualifying = Qualifying { cutoff: day(9), seats: 1, declined, playoff }
  verdict([Event { ..upcoming("Finals", 20, "Cy"), qualifying }, played("Cup", 5, "Ann Bo")])
}

test "declined and playoff each name players of some event, once" {
  expect verdict_on_lists(["Ann", "Cy"], ["Bo", "Cy", "Ann"]) == "accepted"
  expect verdict_on_lists(["Ann", "Bo", "Ann"], []) == "Finals: Ann is listed twice"
  expect verdict_on_lists([], ["Bo", "Bo"]) == "Finals: Bo is listed twice"
  expect verdict_on_lists(["Anne"], [])
    == "Finals: Anne is in declined or playoff, but is in no event"
  expect verdict_on_lists([], ["Bo", "Di"])
    == "Finals: Di is in declined or playoff, but is in no event"
  expect verdict_on_lists(["ann"], []) == `"Ann" is also spelled "ann"`
  expect verdict_on_lists([], ["Bo\u{a0}"]) == `"Bo" is also spelled "Bo<U+00A0>"`
}

test "an event with qualifying rules may have neither entrants nor a finish, but not both" {
  fields = one_day + `, "qualifying": {"cutoff": "2026-01-05", "seats": 1}`
  expect History.from_json(with_event(fields + each("", `, "finish": [["Ann"]]`))) succeeds
  expect History.from_json(
    with_event(fields + `, "finish": [["Ann"]], "entrants": ["Ann"]`)
  ) fails json.Error { path: "events[0]", .. }
}

test "a championship's protected players are checked as entrants, but needn't be entered" {
  cup = played("Cup", 5, "Ann Bo")
  bare = lasting_through(21, finals(20, Qualifying { cutoff: day(9), seats: 1 }, ["Bo"]))
  event = each(bare, Event { ..bare, entrants: ["Cy"] }, Event { ..bare, finish: [["Cy"]] })
  expect verdict([cup, event], [away("Bo", 6, 19), away("Ann", 20, 21)]) == "accepted"
  expect verdict([cup, event], [each(away("Bo", 6, 20), away("Bo", 21, 30))])
    == "Finals: Bo is on an approved absence"
  expect verdict([cup, Event { ..event, protected: ["Bo", "Bo"] }]) == "Finals: Bo is listed twice"
  expect verdict([cup, Event { ..event, protected: ["BO"] }]) == `"Bo" is also spelled "BO"`
  expect verdict([cup, Event { ..event, entrants: ["Cy"], finish: [], qualifying: none }])
    == "Finals: Bo is protected but not entered"
}

test "a file with several mistakes is refused for the one that's checked first" {
  qualifying = Qualifying { cutoff: day(9), seats: 1, declined: ["Anne", "Bo", "Bo"] }
  var events: List<Event> = [
    finals(20, qualifying),
    played("Cup", 5, "Ann Bo Cy"),
    played("Bowl", 6, "CY"),
    played("Plate", 7, "Di Di"),
  ]
  var absences: List<Absence> = [away("Beau", 0, 1), away("Bo", 5, 5), away("Bo", 6, 6)]

  // Each step mends the mistake that was just reported.
  expect verdict(events, absences) == "Plate: Di is listed twice"
  events.truncate(3)
  expect verdict(events, absences) == `"Cy" is also spelled "CY"`
  events.truncate(2)
  expect verdict(events, absences) == "two absences of Bo overlap or touch, so list them as one"
  absences.truncate(2)
  expect verdict(events, absences) == "Cup: Bo is on an approved absence"
  absences.truncate(1)
  expect verdict(events, absences) == "Beau has an absence but is in no event"
  expect verdict(events) == "Finals: Bo is listed twice"
  events[0] = finals(20, Qualifying { ..qualifying, declined: ["Anne"] })
  expect verdict(events) == "Finals: Anne is in declined or playoff, but is in no event"

  // One championship is checked in full before the next.
  events.push(Event { ..finals(30, qualifying), name: "Masters" })
  expect verdict(events) == "Finals: Anne is in declined or playoff, but is in no event"
}
