// A slow model, which works everything out afresh from the words of SPEC.md and NOTES.md. It shares
// the library's records, and none of its rules.
import ./circuit { Payout, Standing }
import ./fraction { Fraction }
import ./history { Event, History }
import ./samples { day_of }
import ./scale { nat }
import ./sketches { Player }

// Amounts are in parts of a point so small that no division leaves a remainder: a tie of up to
// five, of hundredths, at two percentages.
const parts = 60 * 100 * 100 * 100

pub fn fraction(amount: Int) -> Fraction { Fraction.new(nat(amount), nat(parts)) }

fn field(event: Event) -> List<Text> {
  Player.all.map(player => Text(player.name)).filter(player => {
    event.entrants.any(name => name == player)
      or event.finish.any(tie => tie.any(name => name == player))
  })
}

fn adds(history: History, event: Event, player: Str) -> Int {
  points = total(history, player, day_of(event.first_day) - 1)
  history.rules.field.bands
      .filter(band => points >= band.from_points.units * parts / 100)
      .map(band => Int(band.percent))
      .max()
    else 0
}

pub fn value(history: History, event: Event) -> Int {
  history.rules.field.base_percent + field(event).sum(player => adds(history, event, player))
}

// Returns what each player in an event's tie number `at` won.
fn share(history: History, event: Event, at: Int) -> Int {
  table = history.rules.tables.get(event.table) else panic("a sketch names a table")
  ahead = event.finish[..at].sum(tie => tie.size)
  tied = event.finish[at].size
  var pot = 0
  for place in ahead..ahead + tied { pot += (table.get(place)?.units else 0) * parts / 100 }
  pot / tied * value(history, event) / 100
}

pub fn total(history: History, player: Str, on: Int) -> Int {
  var worths = List<Int>()
  for event in history.events {
    age = on - day_of(event.last_day)
    at = event.finish.find_where(tie => tie.any(name => name == player)) else continue
    passed = history.rules.fading.filter(step => age >= step.after_days)
    kept = passed.map(step => Int(step.percent)).min() else 100
    if age >= 0 and kept > 0 { worths.push(share(history, event, at) * kept / 100) }
  }

  worths.sorted().last_items(history.rules.best_results).sum()
}

fn rank(history: History, player: Str, on: Int) -> Int? {
  points = total(history, player, on)
  if points == 0 { return none }
  1 + Player.all.count(other => total(history, other.name, on) > points)
}

fn division(history: History, rank: Int?) -> Text? {
  var found: Text? = none
  for each in history.rules.divisions {
    if rank is not some(held) or held >= each.from_rank { found = each.name }
  }

  found
}

// Players are in order of their names, and sorts are stable.
pub fn standings(history: History, on: Int) -> List<Standing> {
  rows = Player.all.filter_map(player => {
    held = try rank(history, player.name, on)
    Standing {
      rank: held,
      player: player.name,
      points: fraction(total(history, player.name, on)),
      division: division(history, held),
      is_invited: held <= history.rules.invitations,
    }
  })

  rows.sorted_by(row => row.rank)
}

pub fn payouts(history: History, event: Event) -> List<Payout> {
  var rows = List<Payout>()
  for at, tie in event.finish {
    for player in tie {
      rows.push(Payout {
        place: 1 + event.finish[..at].sum(better => better.size),
        is_tied: tie.size > 1,
        player,
        adds: adds(history, event, player),
        points: fraction(share(history, event, at)),
      })
    }
  }

  rows
}
