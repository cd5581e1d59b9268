import ./circuit { Circuit, NoQualifying, UnknownEvent }
import ./history { Event }
import ./names { Name }
import ./samples { day, finals, played, sample_history }

// Ann is first, Bo, Cy and Di are level behind her, and Ed and Flo behind them.
fn circuit_with(event: Event) -> Circuit {
  weekly = Event { ..played("Weekly", 0, "Flo=Ed"), table: "weekly" }
  Circuit.replay(sample_history([played("Cup", 0, "Ann Di=Cy=Bo"), weekly, event]))
}

// Returns each player's status, and then the seats that are given, to play off and open.
fn filled(seats: Count, declined: Str) -> Text {
  qualifying = Qualifying {
    cutoff: day(9),
    seats,
    declined: declined.words().map(name => Name(name)),
  }

  seating = circuit_with(finals(20, qualifying)).seats("Finals")
  statuses = seating.candidates.map(row => "{row.status}").join(", ")
  "{statuses}: {seating.given} {seating.to_play_off} {seating.open}"
}

test filled {
  1, ""                    => "seat, alternate 1, alternate 1, alternate 1, alternate 4, alternate 4: 1 0 0"
  2, ""                    => "seat, playoff, playoff, playoff, alternate 1, alternate 1: 1 1 0"
  3, ""                    => "seat, playoff, playoff, playoff, alternate 1, alternate 1: 1 2 0"
  4, ""                    => "seat, seat, seat, seat, alternate 1, alternate 1: 4 0 0"
  5, ""                    => "seat, seat, seat, seat, playoff, playoff: 4 1 0"
  6, ""                    => "seat, seat, seat, seat, seat, seat: 6 0 0"
  8, ""                    => "seat, seat, seat, seat, seat, seat: 6 0 2"
  1, "Ann"                 => "declined, playoff, playoff, playoff, alternate 1, alternate 1: 0 1 0"
  1, "Cy"                  => "seat, alternate 1, declined, alternate 1, alternate 3, alternate 3: 1 0 0"
  3, "Cy"                  => "seat, seat, declined, seat, alternate 1, alternate 1: 3 0 0"
  2, "Ann Bo Cy Di Ed Flo" => "declined, declined, declined, declined, declined, declined: 0 0 2"
}

test "there can be any number of seats" {
  expect filled(Int.max_value(), "").ends_with(": 6 0 {Int.max_value() - 6}")
}

test "a championship's own entrants and finish make no difference" {
  bare = finals(20, Qualifying { cutoff: day(9), seats: 2 })
  event =
    each(Event { ..bare, entrants: ["Flo", "Gil"] }, Event { ..bare, finish: [["Gil"], ["Bo"]] })
  expect circuit_with(event).seats("finals") == circuit_with(bare).seats("Finals")
}

test "only an event with qualifying rules has seats" {
  circuit = circuit_with(finals(20, Qualifying { cutoff: day(9), seats: 2 }))
  expect circuit.seats("cup") fails NoQualifying { name: "Cup" }
  expect circuit.seats("Plate") fails UnknownEvent { name: "Plate" }
}
