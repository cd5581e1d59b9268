import ./history { Qualifying }
import ./rules { Band, Newcomers, Percent }
import ./samples { day, finals, lasting_through, played, sample_history, upcoming }

fn Circuit.summary(self, on: Int) -> Text {
  @standings(day(on)).map(row => "{row.rank} {row.player} {row.points}").join(", ")
}

test "the standings for a date have what had been played by then" {
  circuit = Circuit.replay(sample_history([
    played("Bowl", 10, "Cy Ann"),
    played("Cup", 0, "Ann Bo Cy"),
    upcoming("Next", 20, "Ann"),
  ]))
  expect circuit.summary(-1) == ""
  expect circuit.summary(9) == "1 Ann 100, 2 Bo 60, 3 Cy 40"
  expect circuit.summary(each(10, 20)) == "1 Ann 175, 2 Cy 165, 3 Bo 60"
  expect circuit.summary(200) == "1 Cy 62 1/2, 2 Ann 37 1/2"
  expect circuit.summary(210) == ""
}

test "events with no finish are listed from their last days, by those and then by name" {
  circuit = Circuit.replay(sample_history([
    played("Opener", 1, "Ann Bo"),
    lasting_through(23, upcoming("Weekend", 2, "Ann Bo")),
    lasting_through(23, upcoming("League", 22, "Bo")),
    upcoming("Tilt", 21, "Bo"),
    lasting_through(24, upcoming("Long", 23, "Bo")),
  ]))
  expect circuit.not_counted(day(20)).is_empty()
  expect circuit.not_counted(day(23)).map(event => event.name) == ["Tilt", "League", "Weekend"]
}

test "players who are level share a rank, a division and an invitation" {
  rows = Circuit.replay(sample_history([played("Cup", 0, "Di Cy=Bo Ann Ed")])).standings(day(0))
  expect rows.map(row => "{row.rank} {row.player} {row.division else "-"} {row.is_invited}")
    == ["1 Di A true", "2 Bo A true", "2 Cy A true", "4 Ann B false"]
}

test "events on the same day don't add to each other's value" {
  circuit = Circuit.replay(sample_history([played("Noon", 0, "Ann"), played("Night", 0, "Ann")]))
  expect circuit.summary(0) == "1 Ann 200"
}

test "the calendar's first and last days work" {
  first = Date { year: 0, month: 1, day: 1 }
  last = Date { year: 9999, month: 12, day: 31 }
  circuit = Circuit.replay(sample_history([
    Event { ..played("First", 0, "Ann"), first_day: first, last_day: first },
    Event { ..played("Last", 0, "Bo"), first_day: last, last_day: last },
  ]))
  expect circuit.standings(first).map(row => row.player) == ["Ann"]
  expect circuit.standings(last).map(row => row.player) == ["Bo"]
}

test "a history that contradicts itself isn't replayed" {
  expect Circuit.replay(sample_history([
    played("Cup", 0, "Ann Ann"),
  ])) fails history.Problem.repeated_player("Cup", "Ann")
}

test "an event's payouts show each player's place, part in its value and points" {
  circuit =
    Circuit.replay(sample_history([played("Cup", 0, "Ann Bo"), played("Bowl", 9, "Cy Bo=Di Ann")]))
  expect "{circuit.value("bowl")}" == "135"
  expect circuit.payouts("Bowl")
      .map(row => "{row.place} {row.is_tied} {row.player} {row.adds} {row.points}")
    == ["1 false Cy 0 135", "2 true Bo 10 67 1/2", "2 true Di 0 67 1/2", "4 false Ann 25 27"]
  expect circuit.payouts("Plate") fails UnknownEvent { name: "Plate" }
}

// Returns the standings after a first event with this finish, and Ann's win over Bo a month later.
fn after_rematch(first_finish: Str) -> Text {
  var history = sample_history([played("First", 0, first_finish), played("Second", 30, "Ann Bo")])
  history.rules.tables["open"] = [100, 50]
  history.rules.field.bands = [Band { from_points: 50, percent: 50 }]
  Circuit.replay(history).summary(30)
}

test "an extra result can only lower a total by changing someone else's finish or tie" {
  expect after_rematch("Cy Bo") == "1 Ann 150, 2 Bo 125, 3 Cy 100"
  expect after_rematch("Cy Bo Ann") == "1 Ann 150, 2 Bo 125, 3 Cy 100"

  // Ann takes half of Bo's points, so he no longer adds to the second event. The owner accepts
  // this.
  expect after_rematch("Cy Bo=Ann") == "1 Ann 125, 2 Cy 100, 3 Bo 75"
}

// The sample's bands add nothing below 50 points, 10 from there, and 25 from 100.
fn with_newcomers(percent: Percent, events: List<Event>) -> Circuit {
  var history = sample_history(events)
  history.rules.field.newcomers = Newcomers { events: 2, percent }
  Circuit.replay(history)
}

test "a newcomer adds no more than their band would" {
  events: List<Event> = [played("Cup", 0, "Ann Bo Cy"), played("Bowl", 9, "Ann Bo Cy Di")]
  expect with_newcomers(15, events).payouts("Bowl").map(row => Int(row.adds)) == [15, 10, 0, 0]
  expect with_newcomers(0, events).payouts("Bowl").map(row => Int(row.adds)) == [0, 0, 0, 0]
}

test "the last place that ends a player's time as a newcomer lowers nobody's total" {
  events: List<Event> = [
    played("Cup", 0, "Al Bo Di Ed Cy"),
    played("Bowl", 1, each("Fay Gil Hal Ivy", "Fay Gil Hal Ivy Cy")),
    played("Plate", 300, "Cy Ann"),
  ]
  expect with_newcomers(5, events).summary(300) == "1 Cy 100, 2 Ann 60"
}

test "a championship with no entrants has no value, payouts, entry list or targets" {
  event = finals(20, Qualifying { cutoff: day(9), seats: 1 })
  circuit = Circuit.replay(sample_history([played("Cup", 0, "Ann Bo"), event]))
  expect circuit.value("finals") fails NoEntrants { name: "Finals" }
  expect circuit.payouts("finals") fails NoEntrants { name: "Finals" }
  expect circuit.entries("finals") fails NoEntrants { name: "Finals" }
  expect circuit.chase("finals", day(each(10, 21))) fails NoEntrants { name: "Finals" }
  expect circuit.not_counted(day(20)) == [event]
}
