// Seasons for tests to generate. Each is a sketch in a few small numbers, which becomes a History.
import ./history { Event, History, Tie }
import ./rules { Band, Division, FadePercent, FadeStep, FieldRules, Name, Points, Rules }
import ./samples { day, sample_rules }

// With few players and days, events often overlap, share players and fall on a fading step.
pub type Player = ann | bo | cy | di | ed
pub type Day = Int where 0 <= it <= 11
pub type Few = Int where 1 <= it <= 3
pub type Kind = open | weekly
pub data Finisher { player: Player, ties_previous: Bool }
pub data Sketch { start: Day, days: Few, kind: Kind, winner: Player, others: List<Finisher> }
pub type Sketches = List<Sketch> where 1 <= it.size <= 7

// Without `scoring`, a season has round numbers, so that totals are often level or right on a band.
pub data Season {
  sketches: Sketches,
  best_results: Few,
  invitations: Few,
  division_sizes: Short<Few>,
  scoring: Scoring?,
}

pub const last_day = 25  // Every result has passed its last fading step by now.

// Tables, bands and fading steps are drawn as the gaps between their rows, so any draw is valid.
pub data Scoring {
  open_gaps: Gaps,
  weekly_gaps: Gaps,
  base_percent: Share,
  band_gaps: Short<(Amount, Share)>,
  fading_gaps: Short<(Few, Share)>,
}

pub type Short<T> = List<T> where it.size <= 4
pub type Gaps = List<Amount> where it.size <= 6

pub table Amount | points: Points {
  ten            | 10
  odd            | 33.33
  nothing        | 0
  half           | 12.5
  least          | 0.01
  fifty          | 50
}

pub table Share | percent: Int {
  half          | 50
  whole         | 100
  odd           | 37
  nothing       | 0
  least         | 1
  most          | 175
}

pub fn Sketch.event(self, name: Name) -> Event {
  var finish: List<Tie> = [[@winner.name]]
  for other in @others {
    player = Name(other.player.name)
    if finish.any(tie => tie.has(player)) { continue }
    if other.ties_previous { finish[finish.size - 1].push(player) } else { finish.push([player]) }
  }

  Event {
    name,
    table: @kind.name,
    first_day: day(@start),
    last_day: day(@start + @days - 1),
    finish,
  }
}

pub fn Season.history(self) -> History {
  History {
    rules: @rules(),
    events: List.filled_by(@sketches.size, at => @sketches[at].event("Event {at}")),
  }
}

fn Season.rules(self) -> Rules {
  rules = Rules {
    ..sample_rules(),
    best_results: @best_results,
    invitations: @invitations,
    fading: [FadeStep { after_days: 4, percent: 33 }, FadeStep { after_days: 8, percent: 0 }],
    divisions: List.filled_by(@division_sizes.size, at => Division {
      name: "Division {at}",
      from_rank: 1 + @division_sizes[..at].sum(),
    }),
  }

  scoring = @scoring else return rules
  Rules {
    ..rules,
    tables: Map.of_pairs([
      ("open", table_from(scoring.open_gaps)),
      ("weekly", table_from(scoring.weekly_gaps)),
    ]),
    fading: scoring.fading(),
    field: FieldRules { base_percent: scoring.base_percent.percent, bands: scoring.bands() },
  }
}

fn table_from(gaps: [Amount]) -> rules.Table {
  List.filled_by(gaps.size, at => Points(gaps[at..].sum(gap => gap.points)))
}

fn Scoring.bands(self) -> List<Band> {
  var bands = List<Band>(), from_points: Points = 0, percent = 0
  for (amount, share) in @band_gaps {
    from_points += amount.points
    percent += share.percent
    if bands.last()?.from_points != from_points { bands.push(Band { from_points, percent }) }
  }

  bands
}

// The first step may keep everything, and the last may keep something for good.
fn Scoring.fading(self) -> List<FadeStep> {
  var steps = List<FadeStep>(), after_days = 0, percent: FadePercent = 100
  for (days, share) in @fading_gaps {
    after_days += days
    percent = max(percent - share.percent, 0)
    if steps.last()?.percent != percent { steps.push(FadeStep { after_days, percent }) }
  }

  steps
}
