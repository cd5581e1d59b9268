// The library's front door: replay a History once, and then ask the Circuit about any date. The
// calls and their claims are here, and the longer ones leave their work to a module of their own.
part guarantees, proofs/circuit

import big { Nat }
import time { Date }
import ./best
import ./contenders { Contender, Contest, contenders }
import ./entries { Entry }
import ./fading { Defense }
import ./fraction { Fraction }
import ./history { Absence, Event, History, Problem, Qualifying, are_of_players, keeps_results }
import ./ledger { Ledger, finishers_are_counted, live_worths }
import ./names { name_key }
import ./payouts { Payout }
import ./proofs/by_the_cutoff
import ./proofs/extra_results
import ./proofs/fewer_rivals
import ./proofs/finishes
import ./proofs/played_out
import ./protected_ranks { ProtectedRank }
import ./protection { Protections, Refused, absences_of, are_allowed, entries_on, latest_of }
import ./ranking { rank_of, ranking_on, totals_of }
import ./rules { Rank }
import ./scale
import ./seats { Candidate, Seating, are_rows_of, is_seating_of }
import ./target { Chase, EventIsOver }

pub type Circuit {
  pub readonly events: List<Event>,    // in order of their first days, and then of their names
  absences: ProofOnly<List<Absence>>,  // in order of their first days
  ledger: Ledger,
  protections: Protections,
}
  claim @ledger.is_replay_of(@events)
  claim @events.all_distinct(event => event.name)
  claim every event in @events { event.lists_players_once() and @ledger.scale_splits(event) }
  claim @protections.is_replay_of(@ledger, @absences, @events)
  claim are_allowed(@ledger, @absences, @events)
  claim every later in 0..@absences.size {
    every earlier in 0..later { @absences[earlier].first_day <= @absences[later].first_day }
  }

// Fails if the history contradicts itself, or uses a protected rank that the rules don't allow.
pub fn Circuit.replay(take history: History) -> Circuit fails Problem | Refused {
  claim if succeeds {
    identical(result.ledger.rules, old history.rules)
      and is_permutation(result.events, old history.events)
      and is_permutation(result.absences, old history.absences)
  }

  // No absence goes to waste on a name that never plays.
  claim if succeeds { are_of_players(old history.absences, old history.events) }

  history.check()
  History { rules, events, absences } = take history
  in_order = events.sorted_by(event => (event.first_day, event.name[..]))
  ledger = Ledger.replay(rules, in_order)

  by_date = absences.sorted_by(absence => absence.first_day)
  protections = Protections.replay(ledger, by_date, in_order)
  Circuit { events: in_order, absences: proof_only(by_date), ledger, protections }
}

pub data Standing { rank: Rank, player: Text, points: Fraction, division: Text?, is_invited: Bool }

// Returns everyone who has points at the end of `date`, best first.
pub fn Circuit.standings(self, date: Date) -> List<Standing> {
  spec day = date.day_number()
  claim every row in result {
    @ledger.scale.is_exactly(row.points, @ledger.ticks_of(row.player, day))
      and rank_of(@ledger, row.player, day) == row.rank
      and row.is_invited == (row.rank <= @ledger.rules.invitations)
  }

  claim result.all_distinct(row => row.player), result.size == totals_of(@ledger, day).size
  claim every at in 1..result.size { result[at - 1].rank <= result[at].rank }
  claim every player: Text {
    if @ledger.ticks_of(player, day) > 0 { result.any(row => row.player == player) }
  }

  // Nobody is ranked below, or left uninvited in favor of, a player who has no more points.
  claim every a in result {
    every b in result {
      if a.points.is_at_least(b.points) { a.rank <= b.rank and (a.is_invited or not b.is_invited) }
    }
  } by {
    scale.compare_as_ticks(
      @ledger.scale,
      a.points,
      @ledger.ticks_of(a.player, day),
      @ledger.scale,
      b.points,
      @ledger.ticks_of(b.player, day),
    )
  }

  // No invitation goes unused while someone with points is left out.
  claim every at, row in result {
    if at < @ledger.rules.invitations { row.is_invited }
  }

  ranking_on(@ledger, date.day_number()).map(row => Standing {
    rank: row.rank,
    player: row.player,
    points: @ledger.scale.points(row.total),
    division: @ledger.rules.division(row.rank),
    is_invited: @ledger.rules.is_invited(row.rank),
  })
}

// Returns the events that have ended by `date` but have no finish, so that its standings leave them
// out. They're in order of their last days, and then of their names.
pub fn Circuit.not_counted(self, date: Date) -> List<Event> {
  claim every event: Event {
    result.has(event) == (@events.has(event) and event.finish.size == 0 and event.last_day <= date)
  }

  @events
    .filter(event => not event.is_played() and event.last_day <= date)
    .sorted_by(event => (event.last_day, event.name[..]))
}

// Returns the protected ranks that are in force on `date` and have entries left, best first.
pub fn Circuit.protected_ranks(self, date: Date) -> List<ProtectedRank> {
  claim every row: ProtectedRank { result.has(row) == @is_in_force(row, date) }
  claim every row in result { row.booked <= row.entries_left }

  protected_ranks.in_force(@protections, date, proof_only(@ledger), @absences, proof_only(@events))
}

// Returns the percentage of its table that an event pays. If it's still to be played, that assumes
// that its entrants all come, and have no more results before then.
pub fn Circuit.value(self, event_name: Str) -> Nat fails UnknownEvent | NoEntrants {
  claim if succeeds { result.value() == @ledger.value_of(@event(event_name)) }

  @ledger.event_value(@entered_event(event_name))
}

// Returns what each player won at an event, from first place to last.
pub fn Circuit.payouts(self, event_name: Str) -> List<Payout> fails UnknownEvent | NoEntrants {
  claim if succeeds {
    event = @event(event_name)
    result.map(row => row.player) == event.finish.flat_map(tie => tie).map(name => Text(name))
      and every row in result { @is_payout_of(event, row) }
  }

  payouts.payouts(@ledger, @entered_event(event_name), proof_only(@events))
}

// Returns an event's players by their ranks on its eve, best first. One who uses a protected rank
// gets the better of that and their own, and comes after anyone who holds the same rank outright.
pub fn Circuit.entries(self, event_name: Str) -> List<Entry> fails UnknownEvent | NoEntrants {
  claim if succeeds {
    event = @event(event_name)
    is_permutation(result.map(row => row.player), event.field().map(player => Text(player)))
      and every row in result { @is_entry_to(event, row) }
  }

  // A championship's entry list never disagrees with its seats.
  claim if succeeds and @seats(event_name) returns seating {
    every row in result {
      row.admission is :status(status) and seating.gives(row.player, status)
    }
  }

  claim if succeeds { entries.are_by_rank(result) }

  // Nobody is ranked below, or left uninvited in favor of, a player who had no more points on the
  // eve, unless that player is on a protected rank.
  claim if succeeds {
    entries.follow_points(result, @ledger, @event(event_name).first_day.day_number() - 1)
  }

  event = @entered_event(event_name)
  seating = event.qualifying.map(qualifying => @seating(event, qualifying))
  entries.entries(@ledger, @protections, event, seating, @absences)
}

// Returns what players will lose after `today` and through `last_day`, if they don't play again.
pub fn Circuit.defenses(self, today: Date, last_day: Date) -> List<Defense> {
  require today <= last_day

  fading.defenses(@ledger, today, last_day)
}

// Returns the finish that each of an event's players needs, to reach `today`'s invitation line.
pub fn Circuit.chase(self, event_name: Str, today: Date) -> Chase
    fails UnknownEvent | NoEntrants | EventIsOver {
  spec day = today.day_number()
  claim if succeeds {
    target.is_chase(result, @ledger.as_of(day), @event(event_name), day)
  }

  target.chase(@ledger, @entered_event(event_name), today)
}

// Returns who gets a championship's seats, by the standings on its cutoff.
pub fn Circuit.seats(self, event_name: Str) -> Seating fails UnknownEvent | NoQualifying {
  claim if succeeds {
    event = @event(event_name)
    event.qualifying is some(qualifying)
      and result.cutoff == qualifying.cutoff
      and is_seating_of(result, @contest(event, qualifying))
      and result.accounts_for(qualifying.seats)
      and result.candidates.all_distinct(row => row.player)
      and every player in event.protected { result.candidates.any(row => row.player == player) }
  }

  // Only a protected rank puts anyone ahead of a player with more points.
  claim if succeeds {
    every later, behind in result.candidates {
      every ahead in result.candidates[..later] {
        ahead.is_protected or ahead.points.is_at_least(behind.points)
      }
    }
  }

  event = @event(event_name)
  qualifying = event.qualifying else fail NoQualifying { name: event.name }
  seating = @seating(event, qualifying)
  spec listed = contenders(@ledger, @protections, event, qualifying, @absences)
  prove seating.candidates.map(row => row.player) == listed.map(row => row.player)
  proof protected_are_listed(self, event, qualifying, listed, seating.candidates)
  proof points_decide_the_rest(@contest(event, qualifying), listed, seating.candidates)
  seating
}

// Returns the event that has this name, in any spelling.
pub fn Circuit.event(self, name: Str) -> read Event fails UnknownEvent {
  claim if succeeds {
    @events.has(result) and name_key(result.name) == name_key(name)
  }

  key = name_key(name)
  @events.first_where(event => name_key(event.name) == key) else fail UnknownEvent { name }
}

// Returns an event that has entrants or a finish, which a championship may not have yet.
fn Circuit.entered_event(self, name: Str) -> read Event fails UnknownEvent | NoEntrants {
  claim if succeeds { result == @event(name) and result.field().size > 0 }

  event = @event(name)
  if not event.has_players() { fail NoEntrants { name: event.name } }
  event
}

fn Circuit.seating(self, event: Event, qualifying: Qualifying) -> Seating {
  seats.fill(contenders(@ledger, @protections, event, qualifying, @absences), qualifying)
}

pub data UnknownEvent { name: Text }

pub UnknownEvent is Shown {
  fn text(self) -> Text { "there's no event named {@name}" }
}

pub data NoEntrants { name: Text }

pub NoEntrants is Shown {
  fn text(self) -> Text { "{@name} has no entrants yet" }
}

pub data NoQualifying { name: Text }

pub NoQualifying is Shown {
  fn text(self) -> Text { "{@name} has no qualifying rules" }
}

// The terms of the claims above, for this circuit. An importer's proofs can use the public ones.

pub spec fn Circuit.is_in_force(self, row: ProtectedRank, date: Date) -> Bool {
  protected_ranks.is_in_force(@ledger, @absences, @events, row, date)
}

pub spec fn Circuit.is_payout_of(self, event: Event, row: Payout) -> Bool {
  payouts.is_payout_of(@ledger, event, row)
}

pub spec fn Circuit.is_equal_share(self, event: Event, player: Str, points: Fraction) -> Bool {
  payouts.is_equal_share(@ledger, event, player, points)
}

pub spec fn Circuit.is_entry_to(self, event: Event, row: Entry) -> Bool {
  entries.is_entry_to(@ledger, @absences, event, row)
}

spec fn Circuit.contest(self, event: Event, qualifying: Qualifying) -> Contest {
  Contest { ledger: @ledger, absences: @absences, event, qualifying }
}
