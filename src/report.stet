// The library's answers as plain-text tables.
import time { Date }
import unicode { format_table }
import ./circuit { Circuit }
import ./fraction { Fraction }

// How points are printed: to two decimal places, or as exact fractions.
pub type Style = rounded | exact

fn Style.show(self, points: Fraction) -> Text {
  match self {
    :rounded => points.rounded(:half_up)
    :exact => "{points}"
  }
}

fn yes_or_no(answer: Bool) -> Text {
  if answer { "yes" } else { "no" }
}

pub fn standings(circuit: Circuit, date: Date, style: Style) -> Text {
  ranked = circuit.standings(date)
  if ranked.is_empty() { return "Nobody has points on {date}.\n" }

  var rows: List<List<Text>> = [["Rank", "Player", "Points", "Division", "Invited"]]
  for row in ranked {
    rows.push([
      "{row.rank}",
      row.player,
      style.show(row.points),
      row.division else "-",
      yes_or_no(row.is_invited),
    ])
  }

  "Standings on {date}\n" + format_table(rows, [:right, :left, :right])
}
