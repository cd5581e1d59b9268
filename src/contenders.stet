// Who's on a championship's list, in what order, and who of them can't have a seat.
part proofs/contenders

import big { Nat }
import ./best
import ./fraction { Fraction }
import ./history { Absence, Event, Qualifying }
import ./ledger { Ledger, live_worths }
import ./protection { Protections, absences_of, kept_rank, latest_of }
import ./ranking { rank_of, ranks_on }
import ./rules { Rank }

// Why a player isn't eligible for a seat.
pub type Obstacle = declined | away | too_few_events

// Players who are level share a `place`, and a lower one is ahead.
pub data Contender {
  place: Rank,
  rank: Rank,
  player: Text,
  is_protected: Bool,
  points: Fraction,
  events: Size,
  obstacle: Obstacle?,
}

// What a player is ordered by. `results` are their single ones, best first.
data Merit {
  player: Text,
  rank: Rank,
  is_protected: Bool,
  total: Nat,
  results: List<Nat>,
  playoff_place: Size,
}

// Returns everyone who has points on the cutoff or claims a protected rank, best first, and by name
// among those who are level.
pub fn contenders(
  ledger: Ledger,
  protections: Protections,
  event: Event,
  qualifying: Qualifying,
  absences: ProofOnly<List<Absence>>,
) -> List<Contender> {
  spec contest = Contest { ledger, absences, event, qualifying }

  proved require protections.are_granted_for(ledger, absences)

  claim contest.lists(result)

  merits = merits_by_name(ledger, protections, event, qualifying, absences)
  spec by_name = merits
  placed = in_order(merits)
  proof placed_are_listed(contest, by_name, placed)
  rows = placed.map(((place, merit)) => {
    events = events_played(ledger, qualifying, merit.player)
    Contender {
      place,
      rank: merit.rank,
      player: merit.player,
      is_protected: merit.is_protected,
      points: ledger.scale.points(merit.total),
      events,
      obstacle: obstacle(protections, event, qualifying, merit.player, events),
    }
  })

  prove rows.map(row => row.player) == placed.map(each => each.1.player)
  prove every row in rows { row.events == contest.events(row.player) }
  prove every row in rows { row.obstacle == contest.obstacle(row.player) }
  prove every row in rows { contest.is_row(row) }
  prove are_in_order(rows)
  prove contest.has_players(rows.map(row => row.player))
  rows
}

fn merits_by_name(
  ledger: Ledger,
  protections: Protections,
  event: Event,
  qualifying: Qualifying,
  absences: ProofOnly<List<Absence>>,
) -> List<Merit> {
  spec contest = Contest { ledger, absences, event, qualifying }

  proved require protections.are_granted_for(ledger, absences)

  claim contest.has_players(result.map(merit => merit.player))
  claim every merit in result { merit.is_from(contest) }

  day = qualifying.cutoff.day_number()
  own_ranks = ranks_on(ledger, day)

  // A protected player once had a rank, and so has results too.
  players = ledger.results.keys().sorted()
  var merits = List<Merit>()
  for at, player in players {
    invariant every merit in merits { merit.is_from(contest) }
    invariant merits.map(merit => merit.player)
      == players[..at].filter(done => contest.rank(done) is not none)

    own = own_ranks.get(player)
    kept = protections.better_rank(event, player, own)
    prove kept == contest.better_rank(player)
    rank = (kept else own) else continue
    merit = Merit {
      player,
      rank,
      is_protected: kept is not none,
      total: ledger.total(player, day),
      results: best.best_first(ledger.worths(player, day)),
      playoff_place: qualifying.playoff.find_where(name => name == player)
        else qualifying.playoff.size,
    }

    prove merit.is_from(contest)
    merits.push(merit)
  }

  proof all_are_listed(contest, players, merits)
  merits
}

// Returns the merits best first, each with one more than the number that are ahead of it.
fn in_order(take merits: List<Merit>) -> List<(Rank, Merit)> {
  claim is_permutation(result.map(each => each.1), old merits)
  claim every later in 0..result.size {
    every earlier in 0..later { result[earlier].0 <= result[later].0 }
  }

  claim every a in result {
    every b in result { (a.0 < b.0) == a.1.key().precedes(b.1.key()) }
  }

  prove is_strict_weak_order(merits, (a, b) => a.is_ahead_of(b))
  merits.sort_with((a, b) => a.is_ahead_of(b))
  prove merits.sorted((a, b) => a.is_ahead_of(b))
  prove merits.sorted((a, b) => a.key().precedes(b.key()))
  placed = merits.map(merit => (Rank(1 + count_ahead(merits, merit)), merit))
  prove placed.map(each => each.1) == merits
  prove every a in placed {
    every b in placed { (a.0 < b.0) == a.1.key().precedes(b.1.key()) }
  } by {
    fewer_are_ahead(merits, a.1, b.1)
  }

  placed
}

fn count_ahead(merits: [Merit], merit: Merit) -> Size {
  proved require merits.sorted((a, b) => a.key().precedes(b.key()))
  claim result == merits.count(other => other.key().precedes(merit.key()))

  prove every later in 0..merits.size {
    every earlier in 0..later {
      if merits[later].key().precedes(merit.key()) { merits[earlier].key().precedes(merit.key()) }
    }
  } by {
    keys_are_ordered(merits[later].key(), merits[earlier].key(), merit.key())
  }

  ahead = merits.partition_point(other => other.is_ahead_of(merit))
  prove every other in merits[..ahead] { other.key().precedes(merit.key()) }
  prove every other in merits[ahead..] { not other.key().precedes(merit.key()) }
  ahead
}

fn Merit.is_ahead_of(self, other: Merit) -> Bool {
  claim result == @key().precedes(other.key())

  if @rank != other.rank { return @rank < other.rank }
  by_points = @total.compare(other.total)
  if by_points != 0 { return by_points > 0 }
  by_results = best.compare_singly(@results, other.results)
  if by_results != 0 { return by_results > 0 }
  @playoff_place < other.playoff_place
}

// Counts a player's finishes from `since` through the cutoff, even those that are worth nothing.
fn events_played(ledger: Ledger, qualifying: Qualifying, player: Str) -> Size {
  claim result == finishes_in_window(ledger, qualifying, player)

  results = ledger.results.get(player) else return 0
  results.count(each => {
    each.ended <= qualifying.cutoff.day_number()
      and (qualifying.since is not some(since) or since.day_number() <= each.ended)
  })
}

fn obstacle(
  protections: Protections,
  event: Event,
  qualifying: Qualifying,
  player: Str,
  events: Size,
) -> Obstacle? {
  if qualifying.declined.any(name => name == player) { return :declined }
  if protections.is_away(player, event) { return :away }
  is_excused = event.protected.any(name => name == player)
  if events < qualifying.min_events and not is_excused { return :too_few_events }
  none
}

pub spec fn are_in_order(contenders: [Contender]) -> Bool {
  every later in 0..contenders.size {
    every earlier in 0..later { contenders[earlier].place <= contenders[later].place }
  }
}

// All that a championship's list is made from.
pub spec data Contest { ledger: Ledger, absences: [Absence], event: Event, qualifying: Qualifying }

// The rows are those of everyone who has a rank here, and their places follow the order of keys.
pub spec fn Contest.lists(self, rows: [Contender]) -> Bool {
  @has_players(rows.map(row => row.player))
    and are_in_order(rows)
    and (every row in rows { @is_row(row) })
    and every a in rows {
      every b in rows {
        (a.place < b.place) == @key(a.player).precedes(@key(b.player))
      }
    }
}

pub spec fn Contest.has_players(self, players: [Text]) -> Bool {
  players.all_distinct(player => player)
    and every player: Text { players.has(player) == (@rank(player) is not none) }
}

pub spec fn Contest.is_row(self, row: Contender) -> Bool {
  @rank(row.player) == row.rank
    and row.is_protected == (@better_rank(row.player) is not none)
    and @ledger.scale.is_exactly(row.points, @ledger.ticks_of(row.player, @day()))
    and row.events == @events(row.player)
    and row.obstacle == @obstacle(row.player)
}

pub spec fn Contest.day(self) -> Int { @qualifying.cutoff.day_number() }

// The rank that a player's latest absence protects, if they claim it and it's better than their
// own.
pub spec fn Contest.better_rank(self, player: Str) -> Int? {
  away = absences_of(@absences, player)
  if @event.protects(player)
      and latest_of(away, @event.first_day) is some(at)
      and kept_rank(@ledger, away[at]) is some(kept)
      and (rank_of(@ledger, player, @day()) is not some(own) or kept < own) {
    kept
  } else {
    none
  }
}

pub spec fn Contest.rank(self, player: Str) -> Int? {
  @better_rank(player) else rank_of(@ledger, player, @day())
}

pub spec fn Contest.events(self, player: Str) -> Int {
  finishes_in_window(@ledger, @qualifying, player)
}

pub spec fn finishes_in_window(ledger: Ledger, qualifying: Qualifying, player: Str) -> Int {
  ledger.finished_by(player, qualifying.cutoff.day_number())
    .count(win => qualifying.since is not some(since) or since.day_number() <= win.ended)
}

pub spec fn Contest.obstacle(self, player: Str) -> Obstacle? {
  if @qualifying.declined.any(name => name == player) {
    :declined
  } else if absences_of(@absences, player)
      .any(each => each.first_day <= @event.last_day and @event.first_day <= each.last_day) {
    :away
  } else if @events(player) < @qualifying.min_events and not @event.protects(player) {
    :too_few_events
  } else {
    none
  }
}

pub spec data Key { rank: Int, ticks: Int, singles: [Int], playoff_place: Int }

pub spec fn Contest.key(self, player: Str) -> Key {
  Key {
    rank: @rank(player) else 0,
    ticks: @ledger.ticks_of(player, @day()),
    singles: best.singles(live_worths(@ledger.rules, @ledger.finished_by(player, @day()), @day())),
    playoff_place: @qualifying.playoff.find_where(name => name == player)
      else @qualifying.playoff.size,
  }
}

pub spec fn Key.precedes(self, other: Key) -> Bool {
  opaque
  if @rank != other.rank { return @rank < other.rank }
  if @ticks != other.ticks { return @ticks > other.ticks }
  best.beats_singly(@singles, other.singles)
    or (not best.beats_singly(other.singles, @singles) and @playoff_place < other.playoff_place)
}
