// Seasons for tests to generate. Each is a sketch in a few small numbers, which becomes a History.
import ./history { Absence, Event, History, Qualifying, Tie }
import ./model
import ./names { Name }
import ./rules {
  Band, Division, FadePercent, FadeStep, FieldRules, Newcomers, Points, ProtectionRules, Rules,
}
import ./samples { away, day, day_of, finals, finals_in, lasting_through, sample_rules }

// With few players and days, events often overlap, share players and fall on a fading step.
pub type Player = ann | bo | cy | di | ed
pub type Day = Int where 0 <= it <= 11
pub type Few = Int where 1 <= it <= 3
pub type Kind = open | weekly
pub data Finisher { player: Player, ties_previous: Bool }
pub data Sketch { start: Day, days: Few, kind: Kind, winner: Player, others: List<Finisher> }
pub type Sketches = List<Sketch> where 1 <= it.size <= 7

// An absence, which begins soon after one of the events ends, so that there's often a rank to
// protect. The player then joins the events that `comebacks` picks, on a protected rank.
pub data Leave { after: Day, wait: Few, days: Few, player: Player, comebacks: Short<Day> }
pub type Entries = Int where 0 <= it <= 3
pub type Window = Int where 1 <= it <= 8

// Without `scoring`, a season has round numbers, so that totals are often level or right on a band.
pub data Season {
  sketches: Sketches,
  unplayed: Day?,  // the number of a sketch that only has entrants
  leaves: Short<Leave>,
  protected_entries: Entries,
  protected_days: Window,
  best_results: Few,
  invitations: Few,
  division_sizes: Short<Few>,
  scoring: Scoring?,
  newcomers: (Few, Share)?,  // their percent may be more or less than any band's
}

pub const last_day = 27  // Every fading step and every protected rank has passed by now.

// Tables, bands and fading steps are drawn as the gaps between their rows, so any draw is valid.
pub data Scoring {
  open_gaps: Gaps,
  weekly_gaps: Gaps,
  base_percent: Share,
  band_gaps: Short<(Amount, Share)>,
  fading_gaps: Short<(Few, Share)>,
}

pub type Short<T> = List<T> where it.size <= 4
pub type Gaps = List<Amount> where it.size <= 6

pub table Amount | points: Points {
  ten            | 10
  odd            | 33.33
  nothing        | 0
  half           | 12.5
  least          | 0.01
  fifty          | 50
}

pub table Share | percent: Int {
  half          | 50
  whole         | 100
  odd           | 37
  nothing       | 0
  least         | 1
  most          | 175
}

pub fn Sketch.event(self, name: Name) -> Event {
  var finish: List<Tie> = [[@winner.name]]
  for other in @others {
    player = Name(other.player.name)
    if finish.any(tie => tie.has(player)) { continue }
    if other.ties_previous { finish[finish.size - 1].push(player) } else { finish.push([player]) }
  }

  Event {
    name,
    table: @kind.name,
    first_day: day(@start),
    last_day: day(@start + @days - 1),
    finish,
  }
}

// Returns the season with only the protected entries that the model allows.
pub fn Season.history(self) -> History { without_refused(@wishful_history()) }

fn without_refused(take history: History) -> History {
  while model.first_refused(history) is some((at, player)) {
    history.events[at].protected.retain(name => name != player)
  }

  history
}

// Returns a season that doesn't contradict itself, but whose protected entries may break the rules.
pub fn Season.wishful_history(self) -> History {
  var events = List.filled_by(@sketches.size, at => @sketches[at].event("Event {at}"))
  var absences = List<Absence>()
  for leave in @leaves {
    first = day_of(events[leave.after % events.size].last_day) + leave.wait
    absence = away(leave.player.name, first, first + leave.days - 1)
    if absences.any(other => meet(other, absence)) { continue }
    absences.push(absence)
    for pick in leave.comebacks { join(edit events, pick, absence) }
  }

  events = events.filter_map(event => without_absent(event, absences))
  if @unplayed is some(at) and at < events.size { events[at] = as_planned(events[at]) }
  without_stray_absences(History { rules: @rules(), events, absences })
}

// A championship with no entrants. Its cutoff is near the end of one of the season's events, so
// that there are often points, and later results too.
pub data Championship {
  after: Day,
  cutoff_wait: Entries,
  start_wait: Window,
  days: Few,
  seats: Few,
  min_events: Entries,
  since_days_back: Day?,
  declined: Short<Player>,
  playoff: Short<Player>,
  unprotected: Short<Player>,  // everyone else who has had an absence claims a protected rank
}

// Returns the history with "Finals" as its last event, whose protected entries may break the rules.
pub fn Championship.added_to(self, history: History) -> History {
  ended = history.events.get(@after % max(history.events.size, 1))?.last_day else day(0)
  cutoff = day_of(ended) + @cutoff_wait
  first = cutoff + @start_wait
  qualifying = Qualifying {
    cutoff: day(cutoff),
    seats: @seats,
    min_events: @min_events,
    since: @since_days_back.map(back => day(cutoff - back)),
    declined: known_names(history, @declined),
    playoff: known_names(history, @playoff),
  }

  var event = lasting_through(first + @days - 1, finals(first, qualifying))
  for absence in history.absences {
    if not is_absent(absence.player, event, history.absences)
        and not @unprotected.any(player => player.name == absence.player) {
      event.protected.push_unique(absence.player)
    }
  }

  History { ..history, events: history.events + [event] }
}

// Returns the season and its championship, with only the protected entries that the model allows.
pub fn Season.with_finals(self, championship: Championship) -> History {
  without_refused(championship.added_to(@history()))
}

// Who comes to a championship, who needn't be those who have its seats.
pub data Turnout { players: Sketch, is_played: Bool }

// Returns the history with these players as the finish or the entrants of its finals, or none if
// they're all away. Its protected players stay as they were, since none of them is away.
pub fn Turnout.recorded_in(self, take history: History) -> History? {
  drawn = Event { ..finals_in(history), finish: @players.event("Finals").finish }
  played = try without_absent(drawn, history.absences)
  finals_in(edit history) = if @is_played { played } else { as_planned(played) }
  history
}

// Returns the names of those players who are in an event, once each.
fn known_names(history: History, players: [Player]) -> List<Name> {
  var names = List<Name>()
  for player in players {
    if model.is_in_an_event(history, player.name) { names.push_unique(player.name) }
  }

  names
}

// Leaves out the absences of those who are in no event.
pub fn without_stray_absences(take history: History) -> History {
  absences = history.absences.filter(each => model.is_in_an_event(history, each.player))
  History { ..history, absences }
}

fn meet(a: Absence, b: Absence) -> Bool {
  a.player == b.player
    and day_of(a.first_day) <= day_of(b.last_day) + 1
    and day_of(b.first_day) <= day_of(a.last_day) + 1
}

// Enters a player on a protected rank, in an event that follows the absence if there is one.
fn join(edit events: List<Event>, pick: Day, absence: Absence) {
  all = List.filled_by(events.size, at => at)
  later = all.filter(at => events[at].first_day > absence.last_day)
  edit event = events[if later.is_empty() { pick % all.size } else { later[pick % later.size] }]
  if not event.players().has(absence.player) { event.finish.push([absence.player]) }
  event.protected.push_unique(absence.player)
}

pub fn is_absent(player: Name, event: Event, absences: [Absence]) -> Bool {
  absences.any(each => {
    each.player == player and each.first_day <= event.last_day and event.first_day <= each.last_day
  })
}

// Returns none if that leaves nobody.
pub fn without_absent(event: Event, absences: [Absence]) -> Event? {
  finish =
    event.finish.filter_map(tie => Tie.of(tie.filter(name => not is_absent(name, event, absences))))
  if finish.is_empty() { return none }
  protected = event.protected.filter(name => not is_absent(name, event, absences))
  Event { ..event, finish, protected }
}

pub fn as_planned(event: Event) -> Event {
  Event { ..event, finish: [], entrants: event.players() }
}

fn Season.rules(self) -> Rules {
  newcomers = @newcomers.map(((events, share)) => Newcomers { events, percent: share.percent })
  rules = Rules {
    ..sample_rules(),
    best_results: @best_results,
    invitations: @invitations,
    fading: [FadeStep { after_days: 4, percent: 33 }, FadeStep { after_days: 8, percent: 0 }],
    field: FieldRules { ..sample_rules().field, newcomers },
    protection: ProtectionRules { entries: @protected_entries, within_days: @protected_days },
    divisions: List.filled_by(@division_sizes.size, at => Division {
      name: "Division {at}",
      from_rank: 1 + @division_sizes[..at].sum(),
    }),
  }

  scoring = @scoring else return rules
  Rules {
    ..rules,
    tables: Map.of_pairs([
      ("open", table_from(scoring.open_gaps)),
      ("weekly", table_from(scoring.weekly_gaps)),
    ]),
    fading: scoring.fading(),
    field: FieldRules {
      base_percent: scoring.base_percent.percent,
      bands: scoring.bands(),
      newcomers,
    },
  }
}

fn table_from(gaps: [Amount]) -> rules.Table {
  List.filled_by(gaps.size, at => Points(gaps[at..].sum(gap => gap.points)))
}

fn Scoring.bands(self) -> List<Band> {
  var bands = List<Band>(), from_points: Points = 0, percent = 0
  for (amount, share) in @band_gaps {
    from_points += amount.points
    percent += share.percent
    if bands.last()?.from_points != from_points { bands.push(Band { from_points, percent }) }
  }

  bands
}

// The first step may keep everything, and the last may keep something for good.
fn Scoring.fading(self) -> List<FadeStep> {
  var steps = List<FadeStep>(), after_days = 0, percent: FadePercent = 100
  for (days, share) in @fading_gaps {
    after_days += days
    percent = max(percent - share.percent, 0)
    if steps.last()?.percent != percent { steps.push(FadeStep { after_days, percent }) }
  }

  steps
}
