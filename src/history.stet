// What the organizer supplies: the rules, the events and the approved absences.
part comparisons

import json { Json }
import time { Date }
import ./names { Name, name_key, spelled_out }
import ./rules { Count, Rules }

// The events and absences can be in any order.
pub data History { rules: Rules, events: List<Event>, absences: List<Absence> = [] }

// An event has `entrants` until it's been played, and a `finish` from then on. One with
// `qualifying` may have neither, while its seats are being filled.
pub data Event {
  name: Name,
  table: Text,
  first_day: Date,
  last_day: Date,
  entrants: List<Name> = [],
  finish: List<Tie> = [],      // from first place to last
  protected: List<Name> = [],  // those who entered on a protected rank
  qualifying: Qualifying? = none,
}
  where first_day <= last_day, "an event can't end before it begins",
    entrants.is_empty() != finish.is_empty() or (entrants.is_empty() and qualifying is not none),
    "an event needs entrants or a finish, but not both",
    qualifying is not some(terms) or terms.cutoff < first_day,
    "the cutoff has to be before the event's first day"

// How a championship's seats are filled, from the standings at the end of `cutoff`.
pub data Qualifying {
  cutoff: Date,
  seats: Count,
  min_events: EventCount = 0,
  since: Date? = none,  // an event that ended before this doesn't count toward `min_events`
  declined: List<Name> = [],
  playoff: List<Name> = [],  // settles the order of players who are otherwise level
} where since is not some(first) or first <= cutoff, "since can't be later than the cutoff"

pub type EventCount = Int where it >= 0

// Players who finished level. One who didn't tie is alone in the list.
pub type Tie = List<Name> where not it.is_empty(), "needs at least one player"

pub data Absence { player: Name, first_day: Date, last_day: Date }
  where first_day <= last_day, "an absence can't end before it begins"

pub History is Json
pub Event is Json
pub Qualifying is Json
pub Absence is Json

// A way in which a history contradicts itself.
pub type Problem =
  | repeated_event(event: Text)
  | unknown_table(event: Text, table: Text)
  | repeated_player(event: Text, player: Text)
  | two_spellings(first: Text, second: Text)
  | protected_but_not_entered(event: Text, player: Text)
  | entered_while_absent(event: Text, player: Text)
  | absences_meet(player: Text)
  | absent_but_in_no_event(player: Text)
  | named_but_in_no_event(event: Text, player: Text)

pub Problem is Shown {
  fn text(self) -> Text {
    match self {
      :repeated_event(event) => "two events are named {spelled_out(event)}"
      :unknown_table(event, table) => "{event}: there's no table named {table}"
      :repeated_player(event, player) => "{event}: {player} is listed twice"
      :two_spellings(first, second) =>
        "\"{spelled_out(first)}\" is also spelled \"{spelled_out(second)}\""
      :protected_but_not_entered(event, player) =>
        "{event}: {spelled_out(player)} is protected but not entered"
      :entered_while_absent(event, player) => "{event}: {player} is on an approved absence"
      :absences_meet(player) => "two absences of {player} overlap or touch, so list them as one"
      :absent_but_in_no_event(player) => "{player} has an absence but is in no event"
      :named_but_in_no_event(event, player) =>
        "{event}: {player} is in declined or playoff, but is in no event"
    }
  }
}

// Fails on a name that it doesn't know, so that a misspelled rule isn't silently left out.
pub fn History.from_json(source: [u8]) -> History fails json.Error {
  json.decode_strict<History>(source)
}

pub fn Event.is_played(self) -> Bool { not @finish.is_empty() }

pub fn Event.has_players(self) -> Bool { @is_played() or not @entrants.is_empty() }

// Returns the number of the day before the event begins, whose rankings it goes by.
pub fn Event.eve(self) -> Int { @first_day.day_number() - 1 }

pub fn Event.players(self) -> List<Name> {
  claim result == @field()

  if @is_played() { @finish.flat_map(tie => tie) } else { @entrants }
}

pub fn Absence.overlaps(self, event: Event) -> Bool {
  @first_day <= event.last_day and event.first_day <= @last_day
}

// A championship's protected players are checked as entrants would be, even if they aren't entered.
fn Event.expected_players(self) -> List<Name> { @players() + @protected }

fn Qualifying.named_players(self) -> List<Name> { @declined + @playoff }

// Everyone who's entered, or who finished.
pub spec fn Event.field(self) -> [Name] { @entrants + @finish.flat_map(tie => tie) }

// The position in the finish of the tie that a player is in.
pub spec fn Event.tie_of(self, player: Str) -> Int? {
  @finish.find_where(tie => tie.any(name => name == player))
}

pub spec fn Event.protects(self, player: Str) -> Bool { @protected.any(name => name == player) }

// Nobody is protected twice, or in two of an event's ties, or twice in one.
pub spec fn Event.lists_players_once(self) -> Bool {
  @protected.all_distinct(player => player) and every at, tie in @finish {
    every i, player in tie {
      not tie[..i].has(player) and every better in 0..at { not @finish[better].has(player) }
    }
  }
}

// Each absence is that of someone who's entered in one of the events, or who finished one.
pub spec fn are_of_players(absences: [Absence], events: [Event]) -> Bool {
  every absence in absences { events.any(event => event.field().has(absence.player)) }
}

// Fails with the first Problem that it finds, so the order of these checks decides the refusal.
pub fn History.check(self) fails Problem {
  claim if succeeds { @events.all_distinct(event => event.name) }
  claim if succeeds {
    every event in @events {
      event.lists_players_once() and @rules.tables.has(event.table)
    }
  }

  claim if succeeds { are_of_players(@absences, @events) }

  var event_names = Set<Text>()
  for at, event in @events {
    invariant @events[..at].all_distinct(done => done.name)
    invariant every done in @events[..at] { event_names.has(name_key(done.name)) }
    invariant every done in @events[..at] {
      done.lists_players_once() and @rules.tables.has(done.table)
    }

    if not event_names.add(name_key(event.name)) { fail Problem.repeated_event(event.name) }
    if not @rules.tables.has(event.table) { fail Problem.unknown_table(event.name, event.table) }
    event.check_players()
  }

  @check_spellings()
  @check_absence_dates()

  // An absence, a decline or a playoff can only name one of these.
  players = Set.of(@events.flat_map(event => event.players()))
  @check_absence_names(players)
  @check_declines_and_playoffs(players)
}

fn Event.check_players(self) {
  claim if succeeds { @lists_players_once() }

  players = @players()
  if first_repeat(players) is some(player) { fail Problem.repeated_player(@name, player) }
  proof distinct_across_ties(@finish)
  if first_repeat(@protected) is some(player) { fail Problem.repeated_player(@name, player) }

  // At a championship, a protected player may have declined, or got no seat.
  if @qualifying is not none { return }
  for player in @protected {
    if not players.has(player) { fail Problem.protected_but_not_entered(@name, player) }
  }
}

fn first_repeat(names: [Name]) -> Text? {
  claim if result is none { names.all_distinct(name => name) }

  var seen = Set<Text>()
  for name in names {
    if not seen.add(name) { return name }
  }

  none
}

// Two spellings that read alike would split one player's points in two.
fn History.check_spellings(self) {
  var spellings = Map<Text, Text>()
  names = @events.flat_map(event => event.expected_players())
    + @absences.map(each => each.player)
    + @events.flat_map(event => event.qualifying?.named_players() else [])
  for name in names {
    first = spellings.get_or_insert(name_key(name), name)
    if first != name { fail Problem.two_spellings(first, name) }
  }
}

// An absence can't overlap an event that its player is in, or meet another of theirs.
fn History.check_absence_dates(self) {
  var by_player = Map<Text, List<Absence>>()
  for absence in @absences.sorted_by(each => each.first_day) {
    edit earlier = by_player.get_or_insert(absence.player, [])

    // With no day between them, the second would replace the first's rank with a faded one.
    if earlier.last() is some(last) and time.days_between(last.last_day, absence.first_day) <= 1 {
      fail Problem.absences_meet(absence.player)
    }

    earlier.push(absence)
  }

  for event in @events {
    for player in event.expected_players() {
      absences = by_player.get(player) else continue
      if absences.any(each => each.overlaps(event)) {
        fail Problem.entered_while_absent(event.name, player)
      }
    }
  }
}

// An absence under a misspelled name would leave its player with no protected rank.
fn History.check_absence_names(self, players: Set<Name>) {
  proved require every name: Name {
    players.has(name) == @events.any(event => event.field().has(name))
  }

  claim succeeds == are_of_players(@absences, @events)

  for absence in @absences {
    if not players.has(absence.player) { fail Problem.absent_but_in_no_event(absence.player) }
  }
}

// Each list names a player at most once. A misspelled name there would give a seat to the wrong
// player.
fn History.check_declines_and_playoffs(self, players: Set<Name>) {
  for event in @events {
    qualifying = event.qualifying else continue
    if (first_repeat(qualifying.declined) else first_repeat(qualifying.playoff)) is some(player) {
      fail Problem.repeated_player(event.name, player)
    }

    for player in qualifying.named_players() {
      if not players.has(player) { fail Problem.named_but_in_no_event(event.name, player) }
    }
  }
}

proof fn distinct_across_ties(finish: [Tie]) {
  require finish.flat_map(tie => tie).all_distinct(name => name)
  claim every at, tie in finish {
    every i, player in tie {
      not tie[..i].has(player) and every better in 0..at { not finish[better].has(player) }
    }
  }

  if finish.last() is some(last) {
    spec front = finish[..finish.size - 1]
    distinct_across_ties(front)
  }
}
