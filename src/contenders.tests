import ./history { Absence }
import ./names { Name }
import ./samples { away, day, finals, lasting_through, played, sample_rules, upcoming }

// Returns the list for a championship on days 300 and 301. The events are in order of their days.
fn listed(
  events: List<Event>,
  qualifying: Qualifying,
  protected: List<Name> = [],
  absences: List<Absence> = [],
) -> List<Contender> {
  event = lasting_through(301, finals(300, qualifying, protected))
  var rules = sample_rules()
  rules.field.bands = []
  ledger = Ledger.replay(rules, events + [event])
  protections = Protections.replay(ledger, absences, events + [event])
  contenders(ledger, protections, event, qualifying, proof_only(absences))
}

fn order(rows: [Contender]) -> Text { rows.map(row => "{row.place} {row.player}").join(", ") }

fn on(cutoff: Int) -> Qualifying { Qualifying { cutoff: day(cutoff), seats: 1 } }

test "the list has those with points on the cutoff, and level ones share a place" {
  events: List<Event> = [played("Cup", 5, "Di Cy=Bo Ann Ed"), played("Late", 6, "Ed")]
  expect order(listed(events, on(5))) == "1 Di, 2 Bo, 2 Cy, 4 Ann"
  expect order(listed(events, on(4))) == ""
}

test "equal points go by the best single result, even beyond those that count" {
  events: List<Event> = [played("A", 0, "Cy Ann Bo"), played("B", 1, "Di Bo Ann Cy")]
  expect order(listed(events, on(9))) == "1 Cy, 2 Di, 3 Ann, 3 Bo"
  expect order(listed(events + [played("C", 2, "Ed=Flo=Gil Bo")], on(9)))
    == "1 Cy, 2 Di, 3 Bo, 4 Ann, 5 Ed, 5 Flo, 5 Gil"
}

test "an unpaid result is no better than a missing one" {
  events: List<Event> = [played("A", 0, "Ann=Bo"), played("B", 1, "Cy Di Ed Flo Bo")]
  expect order(listed(events, on(9))) == "1 Cy, 2 Ann, 2 Bo, 4 Di, 5 Ed, 6 Flo"
}

test "single results are compared after fading" {
  events: List<Event> = [
    played("Old", 0, "Ann"),
    played("A", 100, "Cy Ann=Di"),
    played("B", 100, "Cy Bo"),
    played("C", 100, "Cy Di Bo"),
  ]
  expect listed(events, on(100)).map(row => "{row.player} {row.points}")
    == ["Cy 200", "Di 110", "Bo 100", "Ann 100"]
}

test "the playoff only orders those who are otherwise level, and puts those it names first" {
  qualifying = Qualifying { ..on(9), playoff: ["Ed", "Di", "Cy"] }
  expect order(listed([played("Cup", 0, "Ann Bo=Cy=Di=Al"), weekly("Ed")], qualifying))
    == "1 Ann, 2 Di, 3 Cy, 4 Al, 4 Bo, 6 Ed"
}

fn weekly(finish: Str) -> Event { Event { ..played("Weekly", 1, finish), table: "weekly" } }

test "a protected rank is used if it's better, and lists a player who has no points" {
  events: List<Event> = [played("Cup", 0, "Ann Bo Cy"), played("Bowl", 280, "Bo Di Ed")]
  rows = listed(events, on(290), ["Bo", "Ann"], [away("Ann", 5, 299), away("Bo", 5, 270)])
  expect rows.map(row => "{row.rank} {row.player} {row.is_protected} {row.points}")
    == ["1 Bo false 100", "1 Ann true 0", "2 Di false 60", "3 Ed false 40"]
}

test "Events counts finishes, paid or not, that ended from since through the cutoff" {
  events: List<Event> = [
    played("Early", 9, "Ann"),
    lasting_through(10, played("First", 9, "Ann")),
    upcoming("Lost", 15, "Ann"),
    played("Unpaid", 250, "Bo Cy Di Ed Ann"),
    played("Last", 260, "Ann"),
    lasting_through(261, played("Late", 260, "Ann")),
  ]
  expect listed(events, on(260))[0].events == 4
  expect listed(events, Qualifying { ..on(260), since: day(10) })[0].events == 3
}

test "a player has the first obstacle that applies" {
  events: List<Event> = [played("Cup", 200, "Ann=Bo=Cy=Di=Ed"), played("Bowl", 201, "Ed")]
  qualifying = Qualifying { ..on(250), min_events: 2, declined: ["Ann"] }
  absences: List<Absence> = [
    away("Di", 210, 299),
    away("Ann", 300, 300),
    each(away("Bo", 300, 300), away("Bo", 301, 310)),
    away("Ed", 302, 310),
  ]
  expect listed(events, qualifying, ["Di"], absences).map(row => (row.player, row.obstacle))
    == [("Ed", none), ("Ann", :declined), ("Bo", :away), ("Cy", :too_few_events), ("Di", none)]
}
