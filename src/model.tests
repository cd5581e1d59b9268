// A slow model, which works everything out afresh from the words of SPEC.md and NOTES.md. It shares
// the library's records, and none of its rules.
import ./circuit { Standing }
import ./contenders { Obstacle }
import ./entries { Entry }
import ./fading { Fade }
import ./fraction { Fraction }
import ./history { Absence, Event, History, Qualifying }
import ./names { Name }
import ./payouts { Payout }
import ./protected_ranks { ProtectedRank }
import ./rules { Rank }
import ./samples { day, day_of }
import ./scale { nat }
import ./seats { Candidate, Seating, Status }
import ./sketches { Player }

// Amounts are in parts of a point so small that no division leaves a remainder: a tie of up to
// five, of hundredths, at two percentages.
const parts = 60 * 100 * 100 * 100

pub fn fraction(amount: Int) -> Fraction { Fraction.new(nat(amount), nat(parts)) }

fn field(event: Event) -> List<Text> {
  Player.all.map(player => Text(player.name)).filter(player => {
    event.entrants.any(name => name == player)
      or event.finish.any(tie => tie.any(name => name == player))
  })
}

pub fn is_in_an_event(history: History, player: Str) -> Bool {
  history.events.any(event => field(event).any(name => name == player))
}

fn adds(history: History, event: Event, player: Str) -> Int {
  usual = band(history, event, player)
  newcomers = history.rules.field.newcomers else return usual
  finished = history.events.count(each => {
    each.last_day < event.first_day and each.finish.any(tie => tie.any(name => name == player))
  })

  if finished >= newcomers.events or newcomers.percent > usual { usual } else { newcomers.percent }
}

fn band(history: History, event: Event, player: Str) -> Int {
  points = total(history, player, day_of(event.first_day) - 1)
  history.rules.field.bands
      .filter(each => points >= each.from_points.units * parts / 100)
      .map(each => Int(each.percent))
      .max()
    else 0
}

pub fn value(history: History, event: Event) -> Int {
  history.rules.field.base_percent + field(event).sum(player => adds(history, event, player))
}

// Returns what each player in an event's tie number `at` won.
fn share(history: History, event: Event, at: Int) -> Int {
  table = history.rules.tables.get(event.table) else panic("a sketch names a table")
  ahead = event.finish[..at].sum(tie => tie.size)
  tied = event.finish[at].size
  var pot = 0
  for place in ahead..ahead + tied { pot += (table.get(place)?.units else 0) * parts / 100 }
  pot / tied * value(history, event) / 100
}

// Returns what a player's result at an event is worth on a day, which is 0 if there's none.
fn worth(history: History, event: Event, player: Str, on: Int) -> Int {
  age = on - day_of(event.last_day)
  at = event.finish.find_where(tie => tie.any(name => name == player)) else return 0
  passed = history.rules.fading.filter(step => age >= step.after_days)
  kept = passed.map(step => Int(step.percent)).min() else 100
  if age < 0 or kept == 0 { 0 } else { share(history, event, at) * kept / 100 }
}

pub fn total(history: History, player: Str, on: Int) -> Int {
  worths = history.events.map(event => worth(history, event, player, on))
  worths.sorted().last_items(history.rules.best_results).sum()
}

// Returns each fall of one of a player's results, after one day and through another.
pub fn fades(history: History, player: Str, after: Int, through: Int) -> List<Fade> {
  var found = List<Fade>()
  for on in after + 1..=through {
    for event in history.events.sorted_by(each => (each.first_day, each.name[..])) {
      (was, now) = (worth(history, event, player, on - 1), worth(history, event, player, on))
      if now >= was { continue }
      found.push(Fade {
        date: day(on),
        event: event.name,
        before: fraction(was),
        after: fraction(now),
        total: fraction(total(history, player, on)),
      })
    }
  }

  found
}

fn rank(history: History, player: Str, on: Int) -> Int? {
  points = total(history, player, on)
  if points == 0 { return none }
  1 + Player.all.count(other => total(history, other.name, on) > points)
}

fn division(history: History, rank: Int?) -> Text? {
  var found: Text? = none
  for each in history.rules.divisions {
    if rank is not some(held) or held >= each.from_rank { found = each.name }
  }

  found
}

// Players are in order of their names, and sorts are stable.
pub fn standings(history: History, on: Int) -> List<Standing> {
  rows = Player.all.filter_map(player => {
    held = try rank(history, player.name, on)
    Standing {
      rank: held,
      player: player.name,
      points: fraction(total(history, player.name, on)),
      division: division(history, held),
      is_invited: held <= history.rules.invitations,
    }
  })

  rows.sorted_by(row => row.rank)
}

pub fn not_counted(history: History, on: Int) -> List<Event> {
  var found = List<Event>()
  for ended in 0..=on {
    for event in history.events.sorted_by(each => each.name[..]) {
      if day_of(event.last_day) == ended and event.finish.is_empty() { found.push(event) }
    }
  }

  found
}

pub fn payouts(history: History, event: Event) -> List<Payout> {
  var rows = List<Payout>()
  for at, tie in event.finish {
    for player in tie {
      rows.push(Payout {
        place: 1 + event.finish[..at].sum(better => better.size),
        is_tied: tie.size > 1,
        player,
        adds: adds(history, event, player),
        points: fraction(share(history, event, at)),
      })
    }
  }

  rows
}

// Returns the last of a player's absences that had begun by a day.
fn absence_by(history: History, player: Str, on: Int) -> Absence? {
  history.absences
    .filter(each => each.player == player and day_of(each.first_day) <= on)
    .max_by(each => each.first_day)
}

// Returns a player's protected rank at the end of a day, or none if they've used it too often.
fn protected_rank(history: History, player: Str, on: Int) -> ProtectedRank? {
  absence = try absence_by(history, player, on)
  back_for = on - day_of(absence.last_day)
  limits = history.rules.protection
  if not (1 <= back_for <= limits.within_days) { return none }
  used = history.events.count(event => {
    event.protected.has(absence.player) and absence.last_day < event.first_day <= day(on)
  })

  booked = history.events.count(event => {
    event.protected.has(absence.player)
      and event.first_day > day(on)
      and absence_by(history, player, day_of(event.first_day)) == absence
  })

  var days_left = 0
  while back_for + days_left < limits.within_days
      and absence_by(history, player, on + days_left + 1) == absence {
    days_left += 1
  }

  ProtectedRank {
    player,
    rank: try rank(history, player, day_of(absence.first_day) - 1),
    entries_left: try Size.of(limits.entries - used),
    booked,
    days_left,
  }
}

pub fn protected_ranks(history: History, on: Int) -> List<ProtectedRank> {
  Player.all
    .filter_map(player => protected_rank(history, player.name, on))
    .filter(row => row.entries_left > 0)
    .sorted_by(row => row.rank)
}

// Returns the number of an event with a protected entry that the rules don't allow, and its player.
pub fn first_refused(history: History) -> (Int, Text)? {
  for at, event in history.events {
    for player in event.protected {
      if protected_rank(history, player, day_of(event.first_day)) is none { return (at, player) }
      began = absence_by(history, player, day_of(event.first_day))?.first_day else continue
      if event.qualifying is some(qualifying) and began > qualifying.cutoff { return (at, player) }
    }
  }

  none
}

pub fn entries(history: History, event: Event) -> List<Entry> {
  first_day = day_of(event.first_day)
  rows = field(event).map(player => {
    own = rank(history, player, first_day - 1)
    var ranks = List<Int>()
    if own is some(held) { ranks.push(held) }
    if event.protected.any(name => name == player) {
      ranks.push(protected_rank(history, player, first_day)?.rank else panic("it was allowed"))
    }

    best = ranks.min()
    Entry {
      player,
      rank: best.map(held => Rank(held)),
      is_protected: best != own,
      division: division(history, best),
      admission: if event.qualifying is none {
        :invitation(ranks.any(held => held <= history.rules.invitations))
      } else {
        :status(seating(history, event).candidates.first_where(row => row.player == player)?.status)
      },
    }
  })

  rows.sorted_by(row => 2 * (row.rank else 99) + Int(row.is_protected))
}

// One player on a championship's list. A lower `order` comes first, and equal ones are level.
data Listed { row: Candidate, order: List<Int> }

// Returns a player's row, with the status `seat` if they're eligible.
fn listed(history: History, event: Event, qualifying: Qualifying, player: Name) -> Listed? {
  on = day_of(qualifying.cutoff)
  own = rank(history, player, on)
  var ranks = List<Int>()
  if own is some(held) { ranks.push(held) }
  if event.protected.has(player) {
    kept = protected_rank(history, player, day_of(event.first_day)) else panic("it was allowed")
    ranks.push(kept.rank)
  }

  best = try ranks.min()
  events = history.events.count(each => {
    each.finish.any(tie => tie.has(player))
      and (qualifying.since else day(-99)) <= each.last_day <= qualifying.cutoff
  })

  var obstacles = List<Obstacle>()
  if qualifying.declined.has(player) { obstacles.push(:declined) }
  for each_day in day_of(event.first_day)..=day_of(event.last_day) {
    if absence_by(history, player, each_day) is some(absence)
        and day(each_day) <= absence.last_day {
      obstacles.push(:away)
    }
  }

  if events < qualifying.min_events and not event.protected.has(player) {
    obstacles.push(:too_few_events)
  }

  points = total(history, player, on)
  Listed {
    row: Candidate {
      rank: best,
      player,
      is_protected: best != own,
      points: fraction(points),
      events,
      status: if obstacles.first() is some(first) { :ineligible(first) } else { :seat },
    },
    order: [best, -points]
      + history.events.map(each => -worth(history, each, player, on)).sorted()
      + [qualifying.playoff.find(player) else 99],
  }
}

// Walks down the list, a level group at a time.
pub fn seating(history: History, event: Event) -> Seating {
  qualifying = event.qualifying else panic("it's a championship")
  all = Player.all.filter_map(player => listed(history, event, qualifying, player.name))
  var found = Seating {
    cutoff: qualifying.cutoff,
    candidates: [],
    given: 0,
    to_play_off: 0,
    open: qualifying.seats,
  }

  var alternates = 0
  for _, group in all.sorted_by(each => each.order[..]).group_by(each => each.order) {
    eligible = group.count(each => each.row.status == :seat)
    var status = Status.seat
    if eligible <= found.open {
      found.given += eligible
      found.open -= eligible
    } else if found.open > 0 {
      status = :playoff
      found.to_play_off = replace(edit found.open, 0)
    } else {
      status = :alternate(alternates + 1)
      alternates += eligible
    }

    for each in group {
      is_eligible = each.row.status == :seat
      found.candidates.push(if is_eligible { Candidate { ..each.row, status } } else { each.row })
    }
  }

  found
}
