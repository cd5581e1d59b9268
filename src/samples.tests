// What several modules' tests share.
import json
import time { Date }
import ./history { Absence, Event, History, Qualifying, Tie }
import ./names { Name }
import ./rules { Rules }

pub const rules_json = """
  \{
    "best_results": 2,
    "invitations": 2,
    "tables": \{"open": [100, 60, 40, 20], "weekly": [10, 5.5]},
    "fading": [\{"after_days": 100, "percent": 50}, \{"after_days": 200, "percent": 0}],
    "field": \{
      "base_percent": 100,
      "bands": [\{"from_points": 50, "percent": 10}, \{"from_points": 100, "percent": 25}]
    },
    "protection": \{"entries": 2, "within_days": 90},
    "divisions": [\{"name": "A", "from_rank": 1}, \{"name": "B", "from_rank": 3}]
  }
  """

pub fn sample_rules() -> Rules {
  json.decode_strict<Rules>(rules_json) catch e { panic("the sample is valid: {e}") }
}

// Tests count days from the start of 2026, which is day 0.
pub fn day(n: Int) -> Date {
  Date { year: 2026, month: 1, day: 1 }.plus_days(n) else panic("a test's day is near 2026")
}

pub fn day_of(date: Date) -> Int { time.days_between(day(0), date) }

// A one-day event on the open table. "Ann Bo=Cy" means that Ann won, and Bo and Cy tied for second.
pub fn played(name: Name, on: Int, finish: Str) -> Event {
  ties = finish.words().map(tie => Tie(tie.split('=').map(player => Name(player))))
  Event { name, table: "open", first_day: day(on), last_day: day(on), finish: ties }
}

pub fn upcoming(name: Name, on: Int, entrants: Str) -> Event {
  names = entrants.words().map(player => Name(player))
  Event { name, table: "open", first_day: day(on), last_day: day(on), entrants: names }
}

// A one-day championship that has no entrants yet.
pub fn finals(on: Int, take qualifying: Qualifying, take protected: List<Name> = []) -> Event {
  Event {
    name: "Finals",
    table: "open",
    first_day: day(on),
    last_day: day(on),
    protected,
    qualifying,
  }
}

// Returns the event named Finals, to read or to edit.
pub fn finals_in(history: History) -> edit Event {
  history.events.first_where(event => event.name == "Finals") else panic("there are finals")
}

pub fn edit_qualifying(edit history: History, change: fn(edit Qualifying)) {
  edit qualifying = finals_in(edit history).qualifying else panic("it's a championship")
  change(edit qualifying)
}

pub fn away(player: Name, from: Int, through: Int) -> Absence {
  Absence { player, first_day: day(from), last_day: day(through) }
}

pub fn sample_history(take events: List<Event>, take absences: List<Absence> = []) -> History {
  History { rules: sample_rules(), events, absences }
}

pub fn protecting(player: Name, take event: Event) -> Event {
  Event { ..event, protected: [player] }
}

pub fn lasting_through(last: Int, take event: Event) -> Event {
  Event { ..event, last_day: day(last) }
}
