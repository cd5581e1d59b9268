// Tests of what's printed for generated seasons that end with a championship.
import ./history { History }
import ./model
import ./samples { day, day_of }
import ./sketches { Championship, Season, Turnout, last_day }

// Returns the last cell in each row of a report's first table, by the player in its second column.
// The heading's is under "Player".
fn last_column(report: Str) -> Map<Text, Text> {
  var column = Map<Text, Text>()
  for line in report.lines()[1..] {
    cells = line.split_text("  ").map(cell => Text(cell.trim())).filter(cell => not cell.is_empty())
    if cells.size < 2 { break }
    column[cells[1].trim_suffix(" (protected)")] = cells[cells.size - 1]
  }

  column
}

test "a championship's entry list never disagrees with its seats" (
  season: Season,
  championship: Championship,
  turnout: Turnout,
) {
  history = turnout.recorded_in(season.with_finals(championship)) else return
  circuit = Circuit.replay(history)
  seated = last_column(seats(circuit, "Finals", :rounded))
  entered = last_column(entries(circuit, "Finals"))
  expect entered.size == 1 + circuit.event("Finals").players().size
  for player, cell in entered { expect cell == (seated.get(player) else "-") }
}

// Expects a report to end with the events that had no finish by a day, or with no list if none did.
fn expect_missing_finishes(report: Str, history: History, on: Int) {
  rows = model.not_counted(history, on).map(event => "{event.last_day}  {event.name}\n")
  (_, list) = report.cut_text("\n\nNot counted, with no finish yet\nEnded       Event\n")
  if rows.is_empty() { expect list is none } else { expect list == rows.join("") }
}

test "every report lists the finishes that are missing on the date that it goes by" (
  season: Season,
  championship: Championship,
  turnout: Turnout,
) {
  history = turnout.recorded_in(season.with_finals(championship)) else return
  circuit = Circuit.replay(history)
  for on in -1..=last_day {
    expect_missing_finishes(standings(circuit, day(on), :rounded), history, on)
    expect_missing_finishes(fading(circuit, day(on), day(on + 3), :rounded), history, on)
  }

  for event in history.events {
    eve = day_of(event.first_day) - 1
    expect_missing_finishes(results(circuit, event.name, :rounded), history, eve)
    expect_missing_finishes(entries(circuit, event.name), history, eve)
    if event.qualifying is some(qualifying) {
      cutoff = day_of(qualifying.cutoff)
      expect_missing_finishes(seats(circuit, event.name, :rounded), history, cutoff)
    }

    // A target can be asked for until the event is over.
    for on in -1..day_of(event.last_day) + Int(not event.is_played()) {
      expect_missing_finishes(target(circuit, event.name, day(on), :rounded), history, on)
    }
  }
}
