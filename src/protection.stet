// Protected ranks. A player who's back from an approved absence may enter a few events on the rank
// that they had when it began.
import time { Date, days_between }
import ./history { Absence, Event }
import ./rules { ProtectionRules, Rank }

// What one absence entitles its player to. `entered` has the first day of each event it was used
// for.
pub type Protection {
  pub readonly absence: Absence,
  pub readonly rank: Rank?,
  pub readonly limits: ProtectionRules,
  pub readonly entered: List<Date>,
}
  claim @entered.size <= @limits.entries
  claim every date in @entered {
    1 <= days_between(@absence.last_day, date) <= @limits.within_days
  }

pub table Refusal | message: Str {
  not_back        | "isn't back from an approved absence"
  was_unranked    | "had no rank to protect"
  expired         | "has been back for too long to use a protected rank"
  used_up         | "has no protected entries left"
}

pub fn Protection.new(take absence: Absence, rank: Rank?, limits: ProtectionRules) -> Protection {
  Protection { absence, rank, limits, entered: [] }
}

// Returns how many days after `date` the rank can still be used, which is negative if it's expired.
pub fn Protection.days_left(self, date: Date) -> Int {
  require date > @absence.last_day

  @limits.within_days - days_between(@absence.last_day, date)
}

// Returns why the rank can't be used on `date`, however many entries are left.
pub fn Protection.refusal(self, date: Date) -> Refusal? {
  if date <= @absence.last_day { return :not_back }
  if @rank is none { return :was_unranked }
  if @days_left(date) < 0 { return :expired }
  none
}

// Returns how many entries were left at the end of `date`.
pub fn Protection.entries_left(self, date: Date) -> Size {
  @limits.entries - @entered.count(first_day => first_day <= date)
}

// Uses one entry, for an event that begins on `date`.
pub fn Protection.enter(edit self, date: Date) fails Refusal {
  claim succeeds
    == (@rank is not none
      and 1 <= days_between(@absence.last_day, date) <= @limits.within_days
      and (old @entered).size < @limits.entries)
  claim self == Protection { ..old self, entered: @entered }
  claim @entered == if succeeds { old @entered + [date] } else { old @entered }

  if @refusal(date) is some(reason) { fail reason }
  if @entered.size == @limits.entries { fail :used_up }
  @entered.push(date)
}

// Every player's protections, each in order of their absences.
pub type Protections { pub readonly by_player: Map<Text, List<Protection>> }

pub fn Protections.new(take all: List<Protection>) -> Protections {
  var by_player = Map<Text, List<Protection>>()
  all.sort_by(each => each.absence.first_day)
  for each in take all { by_player.get_or_insert(each.absence.player, []).push(each) }
  Protections { by_player }
}

// Returns the protection from a player's latest absence. Going away again ends the one before.
pub fn Protections.latest(self, player: Str, date: Date) -> edit Protection? {
  (try @by_player.get(player)).last_where(each => each.absence.first_day <= date)
}

pub data Refused { event: Text, player: Text, reason: Refusal }

pub Refused is Shown {
  fn text(self) -> Text { "{@event}: {@player} {@reason.message}" }
}

// Uses an entry for each player who entered this event on a protected rank.
pub fn Protections.enter(edit self, event: Event) fails Refused {
  for player in event.protected {
    edit protection = @latest(player, event.first_day)
      else fail Refused { event: event.name, player, reason: :not_back }
    protection.enter(event.first_day) catch reason {
      fail Refused { event: event.name, player, reason }
    }
  }
}
