// Who's on a championship's list, in what order, and who of them can't have a seat.
import big { Nat }
import ./best
import ./fraction { Fraction }
import ./history { Event, Qualifying }
import ./ledger { Ledger }
import ./protection { Protections }
import ./ranking { ranks_on }
import ./rules { Rank }

// Why a player isn't eligible for a seat.
pub type Obstacle = declined | away | too_few_events

// Players who are level share a `place`, and a lower one is ahead.
pub data Contender {
  place: Rank,
  rank: Rank,
  player: Text,
  is_protected: Bool,
  points: Fraction,
  events: Size,
  obstacle: Obstacle?,
}

// What a player is ordered by. `results` are their single ones, best first.
data Merit {
  player: Text,
  rank: Rank,
  is_protected: Bool,
  total: Nat,
  results: List<Nat>,
  playoff_place: Size,
}

// Returns everyone who has points on the cutoff or claims a protected rank, best first, and by name
// among those who are level.
pub fn contenders(
  ledger: Ledger,
  protections: Protections,
  event: Event,
  qualifying: Qualifying,
) -> List<Contender> {
  day = qualifying.cutoff.day_number()
  own_ranks = ranks_on(ledger, day)

  // A protected player once had a rank, and so has results too.
  var merits = ledger.results.keys().sorted().filter_map(player => {
    own = own_ranks.get(player)
    kept = protections.better_rank(event, player, own)
    Merit {
      player,
      rank: try (kept else own),
      is_protected: kept is not none,
      total: ledger.total(player, day),
      results: best.best_first(ledger.worths(player, day)),
      playoff_place: qualifying.playoff.find_where(name => name == player)
        else qualifying.playoff.size,
    }
  })

  merits.sort_with((a, b) => a.is_ahead_of(b))
  merits.map(merit => {
    events = events_played(ledger, qualifying, merit.player)
    Contender {
      place: 1 + merits.partition_point(other => other.is_ahead_of(merit)),
      rank: merit.rank,
      player: merit.player,
      is_protected: merit.is_protected,
      points: ledger.scale.points(merit.total),
      events,
      obstacle: obstacle(protections, event, qualifying, merit.player, events),
    }
  })
}

fn Merit.is_ahead_of(self, other: Merit) -> Bool {
  if @rank != other.rank { return @rank < other.rank }
  by_points = @total.compare(other.total)
  if by_points != 0 { return by_points > 0 }
  by_results = best.compare_singly(@results, other.results)
  if by_results != 0 { return by_results > 0 }
  @playoff_place < other.playoff_place
}

// Counts a player's finishes from `since` through the cutoff, even those that are worth nothing.
fn events_played(ledger: Ledger, qualifying: Qualifying, player: Str) -> Size {
  results = ledger.results.get(player) else return 0
  results.count(each => {
    each.ended <= qualifying.cutoff.day_number()
      and (qualifying.since is not some(since) or since.day_number() <= each.ended)
  })
}

fn obstacle(
  protections: Protections,
  event: Event,
  qualifying: Qualifying,
  player: Str,
  events: Size,
) -> Obstacle? {
  if qualifying.declined.any(name => name == player) { return :declined }
  if protections.is_away(player, event) { return :away }
  is_excused = event.protected.any(name => name == player)
  if events < qualifying.min_events and not is_excused { return :too_few_events }
  none
}
