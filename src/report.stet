// The library's answers as plain-text tables.
import big { Nat }
import pinball { Circuit, Event, Fraction }
import printf
import time { Date, DayNumber }
import unicode { format_table }

// How points are printed: to two decimal places, or as exact fractions.
pub type Style = rounded | exact

fn Style.show(self, points: Fraction) -> Text {
  match self {
    :rounded => points.rounded(:half_up)
    :exact => "{points}"
  }
}

fn yes_or_no(answer: Bool) -> Text {
  if answer { "yes" } else { "no" }
}

fn marked(player: Str, is_protected: Bool) -> Text {
  if is_protected { "{player} (protected)" } else { player }
}

pub fn standings(circuit: Circuit, date: Date, style: Style) -> Text {
  ranks(circuit, date, style) + protected_ranks(circuit, date) + not_counted(circuit, date)
}

fn ranks(circuit: Circuit, date: Date, style: Style) -> Text {
  ranked = circuit.standings(date)
  if ranked.is_empty() { return "Nobody has points on {date}.\n" }

  var rows: List<List<Text>> = [["Rank", "Player", "Points", "Division", "Invited"]]
  for row in ranked {
    rows.push([
      "{row.rank}",
      row.player,
      style.show(row.points),
      row.division else "-",
      yes_or_no(row.is_invited),
    ])
  }

  "Standings on {date}\n" + format_table(rows, [:right, :left, :right])
}

fn protected_ranks(circuit: Circuit, date: Date) -> Text {
  in_force = circuit.protected_ranks(date)
  if in_force.is_empty() { return "" }

  var rows: List<List<Text>> = [["Rank", "Player", "Entries left", "Booked", "Days left"]]
  for row in in_force {
    rows.push(["{row.rank}", row.player, "{row.entries_left}", "{row.booked}", "{row.days_left}"])
  }

  "\nProtected ranks\n" + format_table(rows, [:right, :left, :right, :right, :right])
}

fn not_counted(circuit: Circuit, date: Date) -> Text {
  events = circuit.not_counted(date)
  if events.is_empty() { return "" }

  var rows: List<List<Text>> = [["Ended", "Event"]]
  for event in events { rows.push(["{event.last_day}", event.name]) }
  "\nNot counted, with no finish yet\n" + format_table(rows, [:left, :left])
}

// Returns the list for the day before an event begins. The calendar's first day has none.
fn not_counted_before(circuit: Circuit, event: Event) -> Text {
  eve = DayNumber.of(event.eve()) else return ""
  not_counted(circuit, Date.from_day_number(eve))
}

// A name may hold control characters, which could break a line or take over the terminal. They're
// replaced by format_table in its cells, and titles are the only other place that a name is
// printed.
fn title_line(line: Str) -> Text { "{printf.replace_control_chars(line)}\n" }

// Returns the line that introduces a report on one event.
fn heading(event: Event, value: Nat) -> Text {
  title_line("{event.name}, {event.first_day}: worth {value}% of the {event.table} table")
}

pub fn results(circuit: Circuit, event_name: Str, style: Style) -> Text {
  event = circuit.event(event_name)
  heading(event, circuit.value(event_name))
    + payouts(circuit, event_name, style)
    + not_counted_before(circuit, event)
}

fn payouts(circuit: Circuit, event_name: Str, style: Style) -> Text {
  paid = circuit.payouts(event_name)
  if paid.is_empty() { return "It hasn't been played yet.\n" }

  var rows: List<List<Text>> = [["Place", "Player", "Adds", "Points"]]
  for row in paid {
    tie_mark = if row.is_tied { "=" } else { "" }
    rows.push(["{tie_mark}{row.place}", row.player, "{row.adds}%", style.show(row.points)])
  }

  format_table(rows, [:right, :left, :right, :right])
}

pub fn entries(circuit: Circuit, event_name: Str) -> Text {
  event = circuit.event(event_name)
  title = heading(event, circuit.value(event_name))
  last_column = if event.qualifying is none { "Invited" } else { "Status" }
  var rows: List<List<Text>> = [["Rank", "Player", "Division", last_column]]
  for row in circuit.entries(event_name) {
    rank = if row.rank is some(held) { "{held}" } else { "-" }
    player = marked(row.player, row.is_protected)
    admission = match row.admission {
      :invitation(is_invited) => yes_or_no(is_invited)
      :status(some(status)) => "{status}"
      :status(none) => "-"
    }

    rows.push([rank, player, row.division else "-", admission])
  }

  title + format_table(rows, [:right]) + not_counted_before(circuit, event)
}

pub fn fading(circuit: Circuit, today: Date, last_day: Date, style: Style) -> Text {
  require today <= last_day

  defenses(circuit, today, last_day, style) + not_counted(circuit, today)
}

fn defenses(circuit: Circuit, today: Date, last_day: Date, style: Style) -> Text {
  require today <= last_day

  window = "after {today}, through {last_day}"
  at_risk = circuit.defenses(today, last_day)
  if at_risk.is_empty() { return "Nobody has points to defend {window}.\n" }

  var rows: List<List<Text>> = [
    ["Rank", "Player", "Points", "To defend", "Fades on", "Result", "From", "To", "Total"],
  ]
  for row in at_risk {
    var lead: List<Text> = [
      "{row.rank}",
      row.player,
      style.show(row.points),
      style.show(row.to_defend),
    ]
    for fade in row.fades {
      rows.push(
        lead + [
          "{fade.date}",
          fade.event,
          style.show(fade.before),
          style.show(fade.after),
          style.show(fade.total),
        ]
      )
      lead = ["", "", "", ""]
    }
  }

  "Points to defend {window}\n"
    + format_table(rows, [:right, :left, :right, :right, :left, :left, :right, :right, :right])
}

pub fn target(circuit: Circuit, event_name: Str, today: Date, style: Style) -> Text {
  chase = circuit.chase(event_name, today)
  line = if chase.line is some(points) {
    "{style.show(points)} points"
  } else {
    "any points at all"
  }

  var rows: List<List<Text>> = [["Player", "Without it", "With a win", "Finish needed"]]
  for row in chase.targets {
    need = match row.need {
      :nothing => "none"
      :place(1) => "win"
      :place(worst) => "top {worst}"
      :out_of_reach => "out of reach"
    }

    rows.push([row.player, style.show(row.held), style.show(row.with_win), need])
  }

  heading(circuit.event(event_name), chase.value)
    + "Invitation line on {today}: {line}\n"
    + format_table(rows, [:left, :right, :right])
    + "This assumes an untied finish, with every entrant there. The line may move.\n"
    + not_counted(circuit, today)
}

pub fn seats(circuit: Circuit, event_name: Str, style: Style) -> Text {
  seating = circuit.seats(event_name)
  name = circuit.event(event_name).name
  var rows: List<List<Text>> = [["Rank", "Player", "Points", "Events", "Status"]]
  for row in seating.candidates {
    player = marked(row.player, row.is_protected)
    rows.push(["{row.rank}", player, style.show(row.points), "{row.events}", "{row.status}"])
  }

  title_line("Seats at {name}, by the standings on {seating.cutoff}")
    + format_table(rows, [:right, :left, :right, :right])
    + "Seats given: {seating.given}. To play off: {seating.to_play_off}. Open: {seating.open}.\n"
    + not_counted(circuit, seating.cutoff)
}
