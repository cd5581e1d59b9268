// Tests of what's printed for generated seasons that end with a championship.
import ./history { Event, History }
import ./sketches { Championship, Season, Sketch, as_planned, without_absent, without_refused }

// `outcome` has the championship's players, who needn't be those who have its seats.
data Year { season: Season, championship: Championship, outcome: Sketch, is_played: Bool }

// Returns none if all of those players are away.
fn Year.history(self) -> History? {
  var history = without_refused(@championship.added_to(@season.history()))
  finals = history.events.pop() else panic("it was added")
  drawn = Event { ..finals, finish: @outcome.event("Finals").finish }
  played = Event { ..try without_absent(drawn, history.absences), protected: finals.protected }
  history.events.push(if @is_played { played } else { as_planned(played) })
  history
}

// Returns the last cell in each row of a report's first table, by the player in its second column.
// The heading's is under "Player".
fn last_column(report: Str) -> Map<Text, Text> {
  var column = Map<Text, Text>()
  for line in report.lines()[1..] {
    cells = line.split_text("  ").map(cell => Text(cell.trim())).filter(cell => not cell.is_empty())
    if cells.size < 2 { break }
    column[cells[1].trim_suffix(" (protected)")] = cells[cells.size - 1]
  }

  column
}

test "a championship's entry list never disagrees with its seats" (year: Year) {
  history = year.history() else return
  circuit = Circuit.replay(history)
  seated = last_column(seats(circuit, "Finals", :rounded))
  entered = last_column(entries(circuit, "Finals"))
  expect entered.size == 1 + circuit.event("Finals").players().size
  for player, cell in entered { expect cell == (seated.get(player) else "-") }
}
