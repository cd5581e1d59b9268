// Protected ranks. A player who's back from an approved absence may enter a few events on the rank
// that they had when it began.
part proofs/protection

import time { Date, days_between }
import ./history { Absence, Event }
import ./ledger { Ledger }
import ./ranking { rank_of, ranking_on }
import ./rules { ProtectionRules, Rank }

// What one absence entitles its player to. `entered` has the first day of each event it was used
// for.
pub type Protection {
  pub readonly absence: Absence,
  pub readonly rank: Rank?,
  pub readonly limits: ProtectionRules,
  pub readonly entered: List<Date>,
}
  claim @entered.size <= @limits.entries
  claim every date in @entered {
    1 <= days_between(@absence.last_day, date) <= @limits.within_days
  }

pub table Refusal | message: Str {
  not_back        | "isn't back from an approved absence"
  was_unranked    | "had no rank to protect"
  expired         | "has been back for too long to use a protected rank"
  used_up         | "has no protected entries left"
  after_cutoff    | "has a protected rank from an absence that began after the cutoff"
}

pub fn Protection.new(take absence: Absence, rank: Rank?, limits: ProtectionRules) -> Protection {
  Protection { absence, rank, limits, entered: [] }
}

// Returns how many days after `date` the rank's time limit is, which is negative if it's expired.
fn Protection.days_to_limit(self, date: Date) -> Int {
  require date > @absence.last_day

  @limits.within_days - days_between(@absence.last_day, date)
}

// Returns why the rank can't be used on `date`, however many entries are left.
pub fn Protection.refusal(self, date: Date) -> Refusal? {
  if date <= @absence.last_day { return :not_back }
  if @rank is none { return :was_unranked }
  if @days_to_limit(date) < 0 { return :expired }
  none
}

// Returns how many entries were left at the end of `date`.
pub fn Protection.entries_left(self, date: Date) -> Size {
  @limits.entries - @entered.count(first_day => first_day <= date)
}

// Returns how many of the entries that were left at the end of `date` are spent by later events.
pub fn Protection.booked(self, date: Date) -> Size { @entered.count(first_day => first_day > date) }

// Uses one entry, for an event that begins on `date`.
pub fn Protection.enter(edit self, date: Date) fails Refusal {
  claim succeeds
    == (@rank is not none
      and 1 <= days_between(@absence.last_day, date) <= @limits.within_days
      and (old @entered).size < @limits.entries)
  claim self == Protection { ..old self, entered: @entered }
  claim @entered == if succeeds { old @entered + [date] } else { old @entered }

  if @refusal(date) is some(reason) { fail reason }
  if @entered.size == @limits.entries { fail :used_up }
  @entered.push(date)
}

// Every player's protections, each in order of their absences.
pub type Protections { pub readonly by_player: Map<Text, List<Protection>> }

// Returns what the absences protect, and what the events use of it. The absences are in order of
// their first days, and the ledger has every event.
pub fn Protections.replay(ledger: Ledger, absences: [Absence], events: [Event]) -> Protections {
  proved require every event in events { event.lists_players_once() }

  claim succeeds == are_allowed(ledger, absences, events)
  claim if succeeds { result.is_replay_of(ledger, absences, events) }

  var protections = Protections.new(ledger, absences)
  for at, event in events {
    // The entries so far were all allowed, and each is counted against its own absence.
    invariant are_allowed(ledger, absences, events[..at]),
      protections.is_replay_of(ledger, absences, events[..at])

    spec before = protections
    proof next_event_is_allowed(before, ledger, absences, events, at)
    protections.enter(event)
    proof entering_keeps_replay(before, protections, ledger, absences, events[..at], event)
  }

  protections
}

fn Protections.new(ledger: Ledger, absences: [Absence]) -> Protections {
  claim result.is_replay_of(ledger, absences, [])

  var protections = Protections { by_player: Map() }
  for at, absence in absences {
    invariant every player: Text {
      protections.of(player).map(each => each.absence) == absences_of(absences[..at], player)
    }

    invariant every player: Text {
      every each in protections.of(player) { each.is_granted_by(ledger) and each.entered == [] }
    }

    rank = rank_before(ledger, absence)
    protections.by_player.get_or_insert(absence.player, [])
      .push(Protection.new(absence, rank, ledger.rules.protection))
  }

  protections
}

fn rank_before(ledger: Ledger, absence: Absence) -> Rank? {
  claim result == kept_rank(ledger, absence)

  eve = ranking_on(ledger, absence.first_day.day_number() - 1)
  eve.first_where(row => row.player == absence.player)?.rank
}

// Returns the protection from a player's latest absence. Going away again ends the one before.
pub fn Protections.latest(self, player: Str, date: Date) -> edit Protection? {
  (try @by_player.get(player)).last_where(each => each.absence.first_day <= date)
}

// Returns how many days after `date` a protection can still be used: until its time limit, or the
// day before its player goes away again if that's sooner.
pub fn Protections.days_left(self, protection: Protection, date: Date) -> Int {
  require date > protection.absence.last_day

  usual = protection.days_to_limit(date)
  own = @by_player.get(protection.absence.player) else panic("it's one of these protections")
  next = own.first_where(each => each.absence.first_day > date) else return usual
  min(usual, days_between(date, next.absence.first_day) - 1)
}

// Returns the protected rank that a player claims at an event, if it's better than their own.
pub fn Protections.better_rank(self, event: Event, player: Str, own: Rank?) -> Rank? {
  if not event.protected.any(name => name == player) { return none }
  kept = @latest(player, event.first_day)?.rank else panic("the replay allowed it")
  if own is not some(held) or kept < held { kept } else { none }
}

pub fn Protections.is_away(self, player: Str, event: Event) -> Bool {
  claim result == @of(player)
    .map(each => each.absence)
    .any(each => each.first_day <= event.last_day and event.first_day <= each.last_day)

  own = @by_player.get(player) else return false
  own.any(each => each.absence.overlaps(event))
}

pub data Refused { event: Text, player: Text, reason: Refusal }

pub Refused is Shown {
  fn text(self) -> Text { "{@event}: {@player} {@reason.message}" }
}

// Uses an entry for each player who entered this event on a protected rank.
fn Protections.enter(edit self, event: Event) fails Refused {
  proved require event.lists_players_once()

  claim succeeds == every player in event.protected { (old self).accepts(player, event) }
  claim if succeeds {
    every player: Text {
      is_after_entry((old self).of(player), @of(player), event.protects(player), event.first_day)
    }
  }

  for at, player in event.protected {
    invariant every done in event.protected[..at] { (old self).accepts(done, event) }
    invariant every other: Text {
      is_after_entry(
        (old self).of(other),
        @of(other),
        event.protected[..at].any(done => done == other),
        event.first_day,
      )
    }

    prove @of(player) == (old self).of(player)
    edit protection = @latest(player, event.first_day)
      else fail Refused { event: event.name, player, reason: :not_back }
    protection.enter(event.first_day) catch reason {
      fail Refused { event: event.name, player, reason }
    }

    // Such a rank could come from results that are too late to count for the seats.
    if event.qualifying is some(qualifying) and protection.absence.first_day > qualifying.cutoff {
      fail Refused { event: event.name, player, reason: :after_cutoff }
    }
  }
}

pub spec fn Protections.of(self, player: Str) -> [Protection] { @by_player.get(player) else [] }

pub spec fn absences_of(absences: [Absence], player: Str) -> [Absence] {
  absences.filter(each => each.player == player)
}

// The position among a player's absences of the last one that had begun by `date`.
pub spec fn latest_of(own: [Absence], date: Date) -> Int? {
  own.find_last_where(each => each.first_day <= date)
}

// The rank that an absence protects: the player's on the day before it began.
pub spec fn kept_rank(ledger: Ledger, absence: Absence) -> Int? {
  rank_of(ledger, absence.player, absence.first_day.day_number() - 1)
}

// The first days of the events that a player entered on their absence number `at`.
pub spec fn entries_on(events: [Event], player: Str, own: [Absence], at: Int) -> [Date] {
  events
    .filter(event => event.protects(player) and latest_of(own, event.first_day) == at)
    .map(event => event.first_day)
}

// The event has no cutoff, or the absence had begun by then.
pub spec fn meets_cutoff(absence: Absence, event: Event) -> Bool {
  event.qualifying is not some(qualifying) or absence.first_day <= qualifying.cutoff
}

// Each protected entry comes soon after the player's latest absence, which had a rank to protect,
// began by any cutoff and isn't used too often.
pub spec fn are_allowed(ledger: Ledger, absences: [Absence], events: [Event]) -> Bool {
  limits = ledger.rules.protection
  every event in events {
    every player in event.protected {
      own = absences_of(absences, player)
      latest_of(own, event.first_day) is some(at)
        and kept_rank(ledger, own[at]) is not none
        and meets_cutoff(own[at], event)
        and 1 <= event.first_day.day_number() - own[at].last_day.day_number() <= limits.within_days
        and entries_on(events, player, own, at).size <= limits.entries
    }
  }
}

// Each absence has one protection, with the rank that it protects and the entries that used it.
pub spec fn Protections.is_replay_of(
  self,
  ledger: Ledger,
  absences: [Absence],
  events: [Event],
) -> Bool {
  every player: Text {
    own = absences_of(absences, player)
    @of(player).map(each => each.absence) == own and every at, each in @of(player) {
      each.is_granted_by(ledger) and each.entered == entries_on(events, player, own, at)
    }
  }
}

// Each absence has one protection, with the rank that it protects.
pub spec fn Protections.are_granted_for(self, ledger: Ledger, absences: [Absence]) -> Bool {
  every player: Text {
    @of(player).map(each => each.absence) == absences_of(absences, player)
      and every each in @of(player) { each.is_granted_by(ledger) }
  }
}

pub spec fn Protection.is_granted_by(self, ledger: Ledger) -> Bool {
  @rank == kept_rank(ledger, @absence) and @limits == ledger.rules.protection
}
