// These tests run the real main on a simulated machine, whose date is 2027-03-01. They're grouped
// by report, in the order of main's commands.
import json
import server/scenarios { CommandResult, run_command }
import ./history { Absence, Event, History, Qualifying }
import ./names { Name }
import ./rules { Band, FadeStep, FieldRules, Newcomers, ProtectionRules, Rules, Table }
import ./samples {
  away, day, edit_qualifying, finals, finals_in, lasting_through, played, protecting, sample_rules,
  upcoming,
}

const example: Str = embed "../example/circuit.json"
const finals_example: Str = embed "../example/finals.json"

with scenarios

// Runs a command on a new machine, where c.json holds this text.
fn run_on_text(file: Str, command: Str) -> CommandResult {
  var outcome = CommandResult {}
  scenarios.run(main, autostart: false, files: [("c.json", file)], () => {
    outcome = run_command(command)
  })

  outcome
}

fn run_on(history: History, command: Str) -> CommandResult {
  run_on_text(json.encode(history), command)
}

fn printed(table: Str) -> CommandResult { CommandResult { stdout: "{table}\n" } }

fn refused(exit_code: Int, message: Str) -> CommandResult {
  CommandResult { exit_code, stderr: "pinrank: {message}\n" }
}

// ---- The circuits that several tests share ----

// Every event pays just this table, and there are no divisions.
fn plain_rules(best_results: Int, table: Table, fading: List<FadeStep> = []) -> Rules {
  Rules {
    ..sample_rules(),
    best_results,
    tables: Map.of_pairs([("open", table)]),
    fading,
    field: FieldRules { base_percent: 100, bands: [] },
    divisions: [],
  }
}

// There's one invitation, and a protected rank is good for three entries within 60 days.
fn small(take events: List<Event>, take absences: List<Absence> = []) -> History {
  rules = Rules {
    ..plain_rules(3, [100, 60, 30], [FadeStep { after_days: 30, percent: 50 }]),
    invitations: 1,
    protection: ProtectionRules { entries: 3, within_days: 60 },
  }

  History { rules, events, absences }
}

// A result keeps half of its points after 100 days, and none after 130.
fn quickly_fading(take events: List<Event>, take absences: List<Absence> = []) -> History {
  fading: List<FadeStep> = [
    FadeStep { after_days: 100, percent: 50 },
    FadeStep { after_days: 130, percent: 0 },
  ]
  History { rules: plain_rules(2, [100, 60, 40], fading), events, absences }
}

// The finals example, with this many seats and these entrants.
fn entered_finals(seats: Int, entrants: Str) -> History {
  var history = History.from_json(finals_example)
  finals_in(edit history).entrants = entrants.words().map(player => Name(player))
  edit_qualifying(edit history, qualifying => qualifying.seats = seats)
  history
}

// Ann, Bo and Cy are level on points, and so are Di and Ed. There's one seat.
fn with_ties(change: fn(edit Qualifying)) -> History {
  var qualifying = Qualifying { cutoff: day(364), seats: 1 }
  change(edit qualifying)
  History {
    rules: plain_rules(2, [60, 40, 20]),
    events: [
      played("One", 334, "Ann Bo Cy"),
      played("Two", 341, "Cy Bo Ann"),
      played("Three", 348, "Ed=Di Flo Gil"),
      finals(415, qualifying),
    ],
  }
}

// A player adds 1% until they've finished two events, and from then on 5%, or 20% with 50 points.
fn with_newcomer_rate(take events: List<Event>) -> History {
  field = FieldRules {
    base_percent: 50,
    bands: [Band { from_points: 0, percent: 5 }, Band { from_points: 50, percent: 20 }],
    newcomers: Newcomers { events: 2, percent: 1 },
  }

  rules = plain_rules(3, [100, 60], [FadeStep { after_days: 365, percent: 0 }])
  History { rules: Rules { ..rules, field }, events }
}

fn first_season() -> List<Event> {
  [
    played("Opener", 65, "Ann Bo Cy"),
    played("Spring", 93, "Bo Ann Cy Di"),
    played("Summer", 184, "Di Ann=Cy Ed"),
    upcoming("Autumn", 275, "Di Bo Ed"),
  ]
}

// ---- The command line ----

test "the date is today unless it's given" {
  expect run_on_text(example, "standings c.json")
    == run_on_text(example, "standings c.json --on 2027-03-01")
}

test "another report's option is refused" {
  history = quickly_fading([played("One", 0, "Ann Bo")])
  expect run_on(history, "standings c.json --on 2026-01-05 --days 30")
    == refused(2, "unknown option --days (see --help)")
}

test "a bad history exits with 1, and a bad command line or a missing file with 2" {
  twice = example.replace(`["Dara"], ["Ana"]`, `["Dara"], ["Dara"]`)
  expect run_on_text(twice, "standings c.json")
    == refused(1, "Frostbite 2025: Dara is listed twice")
  zero = example.replace(`"invitations": 4`, `"invitations": 0`)
  expect run_on_text(zero, "standings c.json")
    == refused(1, `"rules.invitations": must be at least 1`)
  expect run_on_text(example, "standings x") == refused(2, `"x": no such file or folder`)
  expect run_on_text(example, "standings c.json --on 2027-02-30").exit_code == 2
}

test "an event can be asked for with any apostrophe" {
  renamed = example.replace("Frostbite 2027", "Bo\u{2019}s Open")
  apostrophe = each("'", "\u{2018}", "\u{2019}", "\u{2bc}")
  expect run_on_text(renamed, "target c.json \"Bo{apostrophe}s Open\" --on 2027-01-09").stdout
    .starts_with("Bo\u{2019}s Open, 2027-01-30: worth 92%")
}

test "an event can be asked for with any kind of i" {
  events: List<Event> = [played("İzmir Kış Kupası", 4, "Yılmaz Bo")]
  expect run_on(small(events), `results c.json "izmir KIŞ KUPASI"`) == printed("""
    İzmir Kış Kupası, 2026-01-05: worth 100% of the open table
    Place  Player  Adds  Points
        1  Yılmaz    0%  100.00
        2  Bo        0%   60.00
    """)
}

// ---- Mistakes in the file ----

test "a misspelled absence is refused" {
  unused = example.replace(`"protected": ["Dara"]`, `"protected": []`)
  file = each(unused, Text(example))
  darra = file.replace(`"player": "Dara"`, `"player": "Darra"`)
  expect run_on_text(darra, "standings c.json --on 2027-01-09")
    == refused(1, "Darra has an absence but is in no event")
}

test "a misspelled absence is refused ahead of a misspelled decline" {
  qualifying = Qualifying { cutoff: day(31), seats: 1, declined: ["Anne"] }
  history =
    quickly_fading([played("One", 0, "Ann Bo"), finals(59, qualifying)], [away("Beau", 9, 19)])
  expect run_on(history, "standings c.json --on 2026-01-05")
    == refused(1, "Beau has an absence but is in no event")
}

test "a misspelled decline, or a protected rank that's too late, is refused" {
  expect run_on(with_ties(qualifying => qualifying.declined = ["Anne"]), "seats c.json Finals")
    == refused(1, "Finals: Anne is in declined or playoff, but is in no event")

  var late = History { ..with_ties(_ => {}), absences: [away("Flo", 365, 395)] }
  finals_in(edit late).protected = ["Flo"]
  expect run_on(late, "seats c.json Finals")
    == refused(1, "Finals: Flo has a protected rank from an absence that began after the cutoff")
}

test "a small circuit's slips in names are refused" {
  events: List<Event> = [played("Early", 1, "O'Neil Bo"), played("Late", 1, "Bo O\u{2019}Neil")]
  expect run_on(small(events), "standings c.json")
    == refused(1, "\"O'Neil\" is also spelled \"O\u{2019}Neil\"")
  expect run_on(small([played("Opener", 1, "Ann Bo")], [away("Anne", 4, 19)]), "standings c.json")
    == refused(1, "Anne has an absence but is in no event")
}

test "a control character doesn't make a second player or a second event" {
  ben = each("Ben\u{7f}", `Ben\u007f`)
  split = example.replace(`[["Ben"], ["Hana"]`, "[[\"{ben}\"], [\"Hana\"]")
  expect run_on_text(split, "standings c.json") == refused(1, `"Ben" is also spelled "Ben<U+007F>"`)

  twice = example.replace("Last Ball", `Harvest\u009d Flip\b`)
  expect run_on_text(twice, "standings c.json")
    == refused(1, "two events are named Harvest<U+009D> Flip<U+0008>")

  blank = example.replace("Last Ball", `\u007f`)
  expect run_on_text(blank, "standings c.json") == refused(1, `"events[5].name": can't be blank`)
}

// ---- The standings report ----

test "standings are printed rounded, or exactly" {
  expect run_on_text(example, "standings c.json --on 2025-01-26") == printed("""
    Standings on 2025-01-26
    Rank  Player  Points  Division  Invited
       1  Dara    128.00  A         yes
       2  Ana      89.60  A         yes
       3  Ben      64.00  A         yes
       4  Cleo     33.07  A         yes
       4  Eli      33.07  A         yes
       4  Finn     33.07  A         yes
       7  Gus      12.80  B         no
    """)
  expect run_on_text(example, "standings c.json --on 2025-01-26 --exact").stdout
    .contains("Finn    33 1/15")
  expect run_on_text(example, "standings c.json --on 2025-01-25")
    == printed("Nobody has points on 2025-01-25.")
}

test "a small circuit's standings are printed in full" {
  opener = played("Opener", 1, "Ann Bo")
  weekend = protecting("Ann", lasting_through(23, upcoming("Weekend", 22, "Ann Bo")))
  ranks = """
    Rank  Player  Points  Division  Invited
       1  Ann     100.00  -         yes
       2  Bo       60.00  -         no

    Protected ranks
    Rank  Player  Entries left  Booked  Days left
    """

  back = small([opener, upcoming("Next", 22, "Ann Cy")], [away("Ann", 4, 19), away("Cy", 4, 19)])
  expect run_on(back, "standings c.json --on 2026-01-21") == printed("""
    Standings on 2026-01-21
    {ranks}
       1  Ann                3       0         59
    """)

  booked: List<Event> = [
    protecting("Ann", played("Next", 29, "Bo Ann")),
    protecting("Ann", upcoming("Spring", 64, "Ann Bo")),
  ]
  rebooked = small([opener, weekend] + booked, [away("Ann", 4, 19), away("Ann", 40, 58)])
  expect run_on(rebooked, "standings c.json --on 2026-01-23") == printed("""
    Standings on 2026-01-23
    {ranks}
       1  Ann                2       1         17
    """)

  unfinished: List<Event> = [
    lasting_through(23, upcoming("League", 2, "Bo")),
    upcoming("Tilt", 21, "Bo"),
    lasting_through(24, upcoming("Long", 23, "Bo")),
  ]
  overdue = small([opener, weekend] + unfinished, [away("Ann", 4, 19)])
  expect run_on(overdue, "standings c.json --on 2026-01-24") == printed("""
    Standings on 2026-01-24
    {ranks}
       1  Ann                2       0         56

    Not counted, with no finish yet
    Ended       Event
    2026-01-22  Tilt
    2026-01-24  League
    2026-01-24  Weekend
    """)
}

test "protected ranks are shown under the standings" {
  expect run_on_text(example, "standings c.json --on 2027-01-09").stdout.ends_with("""
    Protected ranks
    Rank  Player  Entries left  Booked  Days left
       1  Dara               1       1        140

    """)
}

test "a player who's away again from tomorrow has no days left" {
  var history = History.from_json(example)
  history.events.retain(event => event.name != "Frostbite 2027")
  history.absences.push(away("Dara", 374, 729))  // from January 10 to December 31, 2027
  expect run_on(history, "standings c.json --on 2027-01-09").stdout.ends_with("""
    Rank  Player  Entries left  Booked  Days left
       1  Dara               1       0          0

    """)
}

test "the standings end with the events that are over but have no finish" {
  standings = run_on_text(example, "standings c.json --on 2027-03-01")
  expect standings.exit_code == 0
  expect standings.stdout.ends_with("""

    Not counted, with no finish yet
    Ended       Event
    2027-01-31  Frostbite 2027

    """)
}

test "a missing finish is listed even if nobody has points, or after protected ranks" {
  opener = `{"name": "Opener", "table": "local", "entrants": ["Ana"], `
    + `"first_day": "2024-01-31", "last_day": "2024-01-31"},`
  late = example.replace(`"events": [`, `"events": [` + opener)
  expect run_on_text(late, "standings c.json --on 2024-01-31") == printed("""
    Nobody has points on 2024-01-31.

    Not counted, with no finish yet
    Ended       Event
    2024-01-31  Opener
    """)
  expect run_on_text(late, "standings c.json --on 2027-01-09").stdout.ends_with("""
    Rank  Player  Entries left  Booked  Days left
       1  Dara               1       1        140

    Not counted, with no finish yet
    Ended       Event
    2024-01-31  Opener

    """)
}

// ---- The results report ----

test "an event's results show its value and its ties" {
  expect run_on_text(example, `results c.json "Spring Tilt"`) == printed("""
    Spring Tilt, 2025-04-12: worth 69% of the local table
    Place  Player  Adds  Points
        1  Dara      5%   69.00
       =2  Ben       5%   41.40
       =2  Cleo      2%   41.40
        4  Ana       5%   24.15
        5  Gus       2%   13.80
    """)
  expect run_on_text(example, `results c.json "Frostbite 2027"`).stdout
    .ends_with("hasn't been played yet.\n")
  expect run_on_text(example, "results c.json Nope") == refused(1, "there's no event named Nope")
}

test "results are printed exactly, with a tie's players in the file's order" {
  var history = quickly_fading([played("One", 0, "Ann Bo"), played("Two", 1, "Bo Di=Ann=Cy Ed")])
  history.rules.field.bands = [Band { from_points: 100, percent: 10 }]
  expect run_on(history, "results c.json Two --exact") == printed("""
    Two, 2026-01-02: worth 110% of the open table
    Place  Player  Adds  Points
        1  Bo        0%     110
       =2  Di        0%  36 2/3
       =2  Ann      10%  36 2/3
       =2  Cy        0%  36 2/3
        5  Ed        0%       0
    """)
}

test "a newcomer adds a flat rate, and wins points like anyone else" {
  history = with_newcomer_rate(first_season())
  expect run_on(history, "results c.json Summer") == printed("""
    Summer, 2026-07-04: worth 77% of the open table
    Place  Player  Adds  Points
        1  Di        1%   77.00
       =2  Ann      20%   23.10
       =2  Cy        5%   23.10
        4  Ed        1%    0.00
    """)

  zero = json.encode(history).replace(`"events":2`, `"events":0`)
  expect run_on_text(zero, "standings c.json --on 2026-07-04")
    == refused(1, `"rules.field.newcomers.events": must be at least 1`)
}

test "a newcomer's finishes count however old, if they ended before the first day" {
  history = with_newcomer_rate([
    played("Old", -2189, "Ann Bo Cy"),
    upcoming("Unplayed", 151, "Cy"),
    lasting_through(184, played("Long", 182, "Bo")),
    played("Eve", 183, "Ann"),
    played("Summer", 184, "Cy Bo Ann"),
  ])
  expect run_on(history, "results c.json Summer") == printed("""
    Summer, 2026-07-04: worth 72% of the open table
    Place  Player  Adds  Points
        1  Cy        1%   72.00
        2  Bo        1%   43.20
        3  Ann      20%    0.00

    Not counted, with no finish yet
    Ended       Event
    2026-06-01  Unplayed
    """)
}

test "an event's results end with the finishes that are missing on its eve" {
  events: List<Event> = [
    upcoming("Eve", 3, "Bo"),
    lasting_through(4, upcoming("Same Day", 3, "Cy")),
    upcoming("Cup", 4, "Ann Bo"),
  ]
  expect run_on(small(events), "results c.json Cup") == printed("""
    Cup, 2026-01-05: worth 100% of the open table
    It hasn't been played yet.

    Not counted, with no finish yet
    Ended       Event
    2026-01-04  Eve
    """)
}

test "a control character in an event's name is replaced in a heading" {
  history = quickly_fading([upcoming("Spring\tCup", 90, "Ann Bo")])
  expect run_on(history, `results c.json "spring cup"`) == printed("""
    Spring\u{fffd}Cup, 2026-04-01: worth 100% of the open table
    It hasn't been played yet.
    """)
}

// ---- The entries report ----

test "an entry list shows who's on a protected rank" {
  expect run_on_text(example, `entries c.json "Frostbite 2027"`) == printed("""
    Frostbite 2027, 2027-01-30: worth 92% of the major table
    Rank  Player            Division  Invited
       1  Ana               A         yes
       1  Dara (protected)  A         yes
       3  Finn              A         yes
       4  Ben               A         yes
       5  Cleo              A         no
       6  Hana              B         no
       8  Gus               B         no
       -  Ivo               B         no
    """)
}

test "an entry list marks a protected rank only if it's better than the player's own" {
  var history = quickly_fading(
    [
      played("One", 0, "Ann Bo Cy"),
      played("Two", 160, "Cy Di Ed"),
      Event { ..upcoming("Next", 170, "Al Bo Cy Di Ed"), protected: ["Bo", "Cy"] },
    ],
    [away("Bo", 9, 150), away("Cy", 9, 150)],
  )
  history.rules.divisions = sample_rules().divisions
  expect run_on(history, "entries c.json Next") == printed("""
    Next, 2026-06-20: worth 100% of the open table
    Rank  Player          Division  Invited
       1  Cy              A         yes
       2  Di              A         yes
       2  Bo (protected)  A         yes
       3  Ed              B         no
       -  Al              B         no
    """)
}

test "a championship's entry list shows who has a seat, whatever their rank" {
  seated = entered_finals(5, "Ana Dara Finn Hana Gus")
  expect run_on(seated, "entries c.json Finals") == printed("""
    Finals, 2027-02-20: worth 80% of the major table
    Rank  Player            Division  Status
       1  Ana               A         seat
       1  Dara (protected)  A         seat
       3  Finn              A         seat
       6  Hana              B         seat
       8  Gus               B         seat

    Not counted, with no finish yet
    Ended       Event
    2027-01-31  Frostbite 2027
    """)

  mixed = entered_finals(4, "Ana Cleo Dara Eli Finn Gus Hana Ivo")
  expect run_on(mixed, "entries c.json Finals") == printed("""
    Finals, 2027-02-20: worth 92% of the major table
    Rank  Player            Division  Status
       1  Ana               A         seat
       1  Dara (protected)  A         seat
       2  Eli               A         declined
       3  Finn              A         seat
       5  Cleo              A         too few events
       6  Hana              B         seat
       8  Gus               B         alternate 1
       -  Ivo               B         -

    Not counted, with no finish yet
    Ended       Event
    2027-01-31  Frostbite 2027
    """)
}

test "no finish is missing before the calendar's first day" {
  first = Date { year: 0, month: 1, day: 1 }
  event = Event { ..upcoming("First", 0, "Ann"), first_day: first, last_day: first }
  expect run_on(small([event]), "entries c.json First") == printed("""
    First, 0000-01-01: worth 100% of the open table
    Rank  Player  Division  Invited
       -  Ann     -         no
    """)
}

// ---- The fading report ----

test "the fading report lists each drop, and the total that it leaves" {
  expect run_on_text(example, "fading c.json --on 2026-04-01 --days 30") == printed("""
    Points to defend after 2026-04-01, through 2026-05-01
    Rank  Player  Points  To defend  Fades on    Result        From     To   Total
       1  Ana     214.95      12.08  2026-04-12  Spring Tilt  24.15  12.08  202.88
       2  Cleo    160.13      20.70  2026-04-12  Spring Tilt  41.40  20.70  139.43
       3  Dara    133.00      34.50  2026-04-12  Spring Tilt  69.00  34.50   98.50
       4  Ben     124.50      20.70  2026-04-12  Spring Tilt  41.40  20.70  103.80
       6  Gus      45.75       6.90  2026-04-12  Spring Tilt  13.80   6.90   38.85
    """)
  expect run_on_text(example, "fading c.json --on 2027-01-09 --days 15")
    == printed("Nobody has points to defend after 2027-01-09, through 2027-01-24.")
  expect run_on_text(example, "fading c.json --days 3000000")
    == refused(2, "--days reaches past the year 9999")
  expect run_on_text(example, "fading c.json --days 0").exit_code == 2
}

test "a player's later drops go under the first, and a result in reserve softens them" {
  history = quickly_fading([
    played("One", 0, "Ann Bo Cy"),
    played("Two", 59, "Cy Ann"),
    played("Three", 60, "Cy Bo Ann"),
  ])
  expect run_on(history, "fading c.json --on 2026-04-10 --days 31") == printed("""
    Points to defend after 2026-04-10, through 2026-05-11
    Rank  Player  Points  To defend  Fades on    Result    From     To   Total
       2  Ann     160.00      60.00  2026-04-11  One     100.00  50.00  110.00
                                     2026-05-11  One      50.00   0.00  100.00
       3  Bo      120.00      60.00  2026-04-11  One      60.00  30.00   90.00
                                     2026-05-11  One      30.00   0.00   60.00
    """)
}

test "the fading report ends with the finishes that are missing on its date" {
  events: List<Event> = [
    played("Opener", 1, "Ann Bo"),
    lasting_through(8, upcoming("Today", 7, "Ann")),
    lasting_through(9, upcoming("Tomorrow", 8, "Bo")),
  ]
  expect run_on(small(events), "fading c.json --on 2026-01-09 --days 10") == printed("""
    Nobody has points to defend after 2026-01-09, through 2026-01-19.

    Not counted, with no finish yet
    Ended       Event
    2026-01-09  Today
    """)
}

// ---- The target report ----

test "the target report gives each entrant's finish" {
  expect run_on_text(example, `target c.json "Frostbite 2027" --on 2027-01-09`) == printed("""
    Frostbite 2027, 2027-01-30: worth 92% of the major table
    Invitation line on 2027-01-09: 157.10 points
    Player  Without it  With a win  Finish needed
    Ana         164.80      334.00  none
    Finn        120.68      291.90  top 4
    Ben         120.25      283.55  top 4
    Cleo        114.17      277.47  top 4
    Hana        106.94      278.17  top 4
    Dara         61.45      245.45  top 2
    Gus          59.48      235.28  top 2
    Ivo           0.00      184.00  win
    This assumes an untied finish, with every entrant there. The line may move.
    """)
  expect run_on_text(example, `target c.json "Frostbite 2027"`)
    == refused(1, "Frostbite 2027 is over by the end of 2027-03-01")
  expect run_on_text(example, `target c.json "Frostbite 2025" --on 2025-01-01`).stdout
    .contains("Invitation line on 2025-01-01: any points at all")

  one = example.replace(`"invitations": 4`, `"invitations": 1`)
  expect run_on_text(one, `target c.json "Frostbite 2027" --on 2027-01-09`).stdout.ends_with("""
    184.00  out of reach
    This assumes an untied finish, with every entrant there. The line may move.

    """)
}

test "a small circuit's target is printed in full" {
  events: List<Event> = [
    played("Opener", 1, "Ann Bo"),
    upcoming("Bo\u{2019}s Open", 15, "Ann Bo Cy"),
  ]
  expect run_on(small(events), `target c.json "Bo's Open" --on 2026-01-09`) == printed("""
    Bo\u{2019}s Open, 2026-01-16: worth 100% of the open table
    Invitation line on 2026-01-09: 100.00 points
    Player  Without it  With a win  Finish needed
    Ann         100.00      200.00  none
    Bo           60.00      160.00  top 2
    Cy            0.00      100.00  win
    This assumes an untied finish, with every entrant there. The line may move.
    """)
}

test "any paid place is enough while there are invitations to spare" {
  history = quickly_fading([played("One", 0, "Ann"), upcoming("Next", 19, "Di Cy Bo Ann")])
  expect run_on(history, "target c.json Next --on 2026-01-05") == printed("""
    Next, 2026-01-20: worth 100% of the open table
    Invitation line on 2026-01-05: any points at all
    Player  Without it  With a win  Finish needed
    Ann         100.00      200.00  none
    Bo            0.00      100.00  top 3
    Cy            0.00      100.00  top 3
    Di            0.00      100.00  top 3
    This assumes an untied finish, with every entrant there. The line may move.
    """)
}

test "a played event has no targets on its last day" {
  expect run_on(quickly_fading([played("One", 0, "Ann Bo")]), "target c.json One --on 2026-01-01")
    == refused(1, "One is over by the end of 2026-01-01")
}

test "a target ends with the finishes that are missing on its date" {
  history = entered_finals(3, "Ana Dara Finn")
  expect run_on(history, "target c.json Finals --on 2027-02-05") == printed("""
    Finals, 2027-02-20: worth 70% of the major table
    Invitation line on 2027-02-05: 120.25 points
    Player  Without it  With a win  Finish needed
    Ana         164.80      290.00  none
    Finn        120.68      247.90  none
    Dara         61.45      201.45  top 3
    This assumes an untied finish, with every entrant there. The line may move.

    Not counted, with no finish yet
    Ended       Event
    2027-01-31  Frostbite 2027
    """)
}

// ---- The seats report ----

test "a championship's seats are listed, and the standings stay as they were" {
  expect run_on_text(finals_example, "seats c.json Finals") == printed("""
    Seats at Finals, by the standings on 2027-01-09
    Rank  Player            Points  Events  Status
       1  Ana               267.80       2  seat
       1  Dara (protected)  125.45       1  seat
       2  Eli               169.27       3  declined
       3  Cleo              165.27       1  too few events
       4  Ben               157.10       2  away
       5  Finn              133.45       2  seat
       7  Hana              119.72       2  alternate 1
       8  Gus                72.25       2  alternate 2
    Seats given: 3. To play off: 0. Open: 0.
    """)
  expect run_on_text(finals_example, "standings c.json --on 2027-01-09") == printed("""
    Standings on 2027-01-09
    Rank  Player  Points  Division  Invited
       1  Ana     267.80  A         yes
       2  Eli     169.27  A         yes
       3  Cleo    165.27  A         yes
       4  Ben     157.10  A         yes
       5  Finn    133.45  A         no
       6  Dara    125.45  B         no
       7  Hana    119.72  B         no
       8  Gus      72.25  B         no

    Protected ranks
    Rank  Player  Entries left  Booked  Days left
       1  Dara               1       1        140
    """)
  expect run_on_text(finals_example, `seats c.json "last ball"`)
    == refused(1, "Last Ball has no qualifying rules")
}

test "a protected player who declined stays on the list once the finish is in" {
  var history = History.from_json(finals_example)
  finals_in(edit history).finish = [["Finn"], ["Ana"], ["Hana"]]
  edit_qualifying(edit history, qualifying => qualifying.declined.push("Dara"))

  expect run_on(history, "seats c.json Finals") == printed("""
    Seats at Finals, by the standings on 2027-01-09
    Rank  Player            Points  Events  Status
       1  Ana               267.80       2  seat
       1  Dara (protected)  125.45       1  declined
       2  Eli               169.27       3  declined
       3  Cleo              165.27       1  too few events
       4  Ben               157.10       2  away
       5  Finn              133.45       2  seat
       7  Hana              119.72       2  seat
       8  Gus                72.25       2  alternate 1
    Seats given: 3. To play off: 0. Open: 0.
    """)
  expect run_on(history, "results c.json Finals") == printed("""
    Finals, 2027-02-20: worth 70% of the major table
    Place  Player  Adds  Points
        1  Finn      5%  140.00
        2  Ana      10%   98.00
        3  Hana      5%   70.00

    Not counted, with no finish yet
    Ended       Event
    2027-01-31  Frostbite 2027
    """)

  // Dara's entry is still booked.
  expect run_on(history, "standings c.json --on 2027-01-09")
    == run_on_text(finals_example, "standings c.json --on 2027-01-09")
}

test "a protected player needs no points or events, and seats may stay open" {
  qualifying = Qualifying {
    cutoff: day(364),
    seats: 4,
    min_events: 2,
    since: day(181),
    declined: ["Cy"],
  }

  history = History {
    rules: plain_rules(2, [60, 40, 20], [FadeStep { after_days: 200, percent: 0 }]),
    events: [
      played("One", 9, "Ann Zed Bo"),
      played("Two", 353, "Bo Cy Ann"),
      finals(384, qualifying, ["Zed", "Bo"]),
    ],
    absences: [away("Zed", 31, 383), away("Bo", 31, 334), away("Cy", 384, 389)],
  }

  expect run_on(history, "seats c.json Finals") == printed("""
    Seats at Finals, by the standings on 2026-12-31
    Rank  Player           Points  Events  Status
       1  Bo                60.00       1  seat
       2  Cy                40.00       1  declined
       2  Zed (protected)    0.00       0  seat
       3  Ann               20.00       1  too few events
    Seats given: 2. To play off: 0. Open: 2.
    """)
}

test "level players play off for a seat, until the playoff is recorded" {
  expect run_on(with_ties(_ => {}), "seats c.json Finals") == printed("""
    Seats at Finals, by the standings on 2026-12-31
    Rank  Player  Points  Events  Status
       1  Ann      80.00       2  playoff
       1  Cy       80.00       2  playoff
       1  Bo       80.00       2  alternate 1
       4  Di       50.00       1  alternate 2
       4  Ed       50.00       1  alternate 2
       6  Flo      20.00       1  alternate 4
    Seats given: 0. To play off: 1. Open: 0.
    """)
  settled = with_ties(qualifying => {
    qualifying.playoff = ["Bo", "Cy"]
    qualifying.declined = ["Di"]
  })

  expect run_on(settled, "seats c.json Finals") == printed("""
    Seats at Finals, by the standings on 2026-12-31
    Rank  Player  Points  Events  Status
       1  Cy       80.00       2  seat
       1  Ann      80.00       2  alternate 1
       1  Bo       80.00       2  alternate 2
       4  Di       50.00       1  declined
       4  Ed       50.00       1  alternate 3
       6  Flo      20.00       1  alternate 4
    Seats given: 1. To play off: 0. Open: 0.
    """)
}

test "a list of seats may have no rows" {
  expect run_on(with_ties(qualifying => qualifying.cutoff = day(333)), "seats c.json Finals")
    == printed("""
      Seats at Finals, by the standings on 2026-11-30
      Rank  Player  Points  Events  Status
      Seats given: 0. To play off: 0. Open: 1.
      """)
}

test "seats are printed exactly, and end with the events that aren't counted" {
  qualifying = Qualifying { cutoff: day(364), seats: 2, min_events: 2, since: day(304) }
  history = History {
    rules: plain_rules(1, [100, 40, 20], [FadeStep { after_days: 100, percent: 50 }]),
    events: [
      played("One", 151, "Cy Ann"),
      lasting_through(304, played("Two", 303, "Ann=Bo=Cy Di")),
      played("Three", 364, "Di Bo Ed Ann Cy"),
      lasting_through(365, played("Late", 364, "Ed Cy")),
      upcoming("Lost", 353, "Ed Bo"),
      Event { ..played("Finals", 415, "Ed Cy"), qualifying },
    ],
  }

  expect run_on(history, "seats c.json Finals --exact") == printed("""
    Seats at Finals, by the standings on 2026-12-31
    Rank  Player  Points  Events  Status
       1  Di         100       2  seat
       2  Cy      53 1/3       2  seat
       2  Bo      53 1/3       2  alternate 1
       2  Ann     53 1/3       2  alternate 2
       5  Ed          20       1  too few events
    Seats given: 2. To play off: 0. Open: 0.

    Not counted, with no finish yet
    Ended       Event
    2026-12-20  Lost
    """)
}

test "a control character in a championship's name is replaced above its seats" {
  var history = with_ties(_ => {})
  finals_in(edit history).name = "Fin\u{1b}als"
  expect run_on(history, "seats c.json Finals").stdout
    .starts_with("Seats at Fin\u{fffd}als, by the standings on 2026-12-31\n")
}

// ---- Several reports at once ----

test "the reports on an event's players refuse a championship with no entrants" {
  events: List<Event> = [
    played("Opener", 1, "Ann Bo"),
    finals(20, Qualifying { cutoff: day(9), seats: 1 }),
  ]
  report = each("results", "entries", "target")
  expect run_on(small(events), "{report} c.json Finals") == refused(1, "Finals has no entrants yet")
}

test "a target tells newcomers by its date, and an entry list by the whole file" {
  history = with_newcomer_rate(first_season())
  expect run_on(history, "target c.json Autumn --on 2026-07-03") == printed("""
    Autumn, 2026-10-03: worth 72% of the open table
    Invitation line on 2026-07-03: 85.40 points
    Player  Without it  With a win  Finish needed
    Bo           85.80      157.80  none
    Di            0.00       72.00  out of reach
    Ed            0.00       72.00  out of reach
    This assumes an untied finish, with every entrant there. The line may move.
    """)
  expect run_on(history, "entries c.json Autumn") == printed("""
    Autumn, 2026-10-03: worth 91% of the open table
    Rank  Player  Division  Invited
       2  Bo      -         yes
       3  Di      -         no
       -  Ed      -         no
    """)
}
