import ./circuit { Circuit }
import ./samples { day, lasting_through, played, sample_history, upcoming }

fn summary(events: List<Event>, today: Int) -> Text {
  found = Circuit.replay(sample_history(events)).chase("Next", day(today))
  line = if found.line is some(points) { "{points}" } else { "open" }
  needs = found.targets.map(row => "{row.player} {row.held} to {row.with_win} {row.need}")
  "line {line} at {found.value}%: {needs.join(", ")}"
}

test "each player gets the worst finish that reaches the line" {
  events: List<Event> = [played("Cup", 0, "Ann Bo Cy Di"), upcoming("Next", 9, "Ed Di Cy Fay")]
  expect summary(events, 0)
    == "line 60 at 100%: Cy 40 to 140 place(4), Di 20 to 120 place(3), Ed 0 to 100 place(2), Fay 0 to 100 place(2)"
}

test "a player can't finish lower than the size of the field" {
  expect summary([played("Cup", 0, "Ann Bo Cy"), upcoming("Next", 9, "Cy Bo")], 0)
    == "line 60 at 110%: Bo 60 to 170 nothing, Cy 40 to 150 place(2)"
}

test "the line is today's, but a player's own results fade until the event ends" {
  next = lasting_through(100, upcoming("Next", 99, "Bo Cy Di Ed"))
  expect summary([played("Cup", 0, "Ann Bo"), next], 0)
    .starts_with("line 60 at 110%: Bo 30 to 140 place(3)")
}

test "a new result has to push out a weaker one, and even a win may fall short" {
  events: List<Event> = [
    played("A", 0, "Ann=Bo Cy"),
    played("B", 0, "Ann=Bo Cy"),
    upcoming("Next", 9, "Cy"),
  ]
  expect summary(events, 0) == "line 160 at 110%: Cy 80 to 150 out_of_reach"
}

test "while there are invitations to spare, any points will do" {
  expect summary([upcoming("Next", 9, "A B C D E")], 0)
    .starts_with("line open at 100%: A 0 to 100 place(4)")
}

test "a target for a past date goes by what was known then" {
  events: List<Event> = [
    played("Cup", 0, "Ann Bo"),
    played("Later", 5, "Cy"),
    played("Next", 9, "Cy"),
  ]
  expect summary(events, 4) == "line 60 at 100%: Cy 0 to 100 place(1)"
  expect summary(events, 9) fails EventIsOver { .. }
  expect summary([upcoming("Next", 9, "Cy")], 9) succeeds
  expect summary([upcoming("Next", 9, "Cy")], 10) fails EventIsOver { .. }
}
