// Gives a championship's seats to its contenders. Only their places decide, and never their names.
part proofs/seats

import time { Date }
import ./contenders { Contender, Contest, Obstacle, are_in_order }
import ./fraction { Fraction }
import ./history { Qualifying }
import ./rules { Count, Rank }

// Alternates who are level share a number, and the next number skips past them.
pub type Status = seat | playoff | alternate(Rank) | ineligible(Obstacle)

// `rank` is the protected one if `is_protected`, and `events` is what `min_events` is compared
// with.
pub data Candidate {
  rank: Rank,
  player: Text,
  is_protected: Bool,
  points: Fraction,
  events: Size,
  status: Status,
}

// `given`, `to_play_off` and `open` count seats, and not players.
pub data Seating {
  cutoff: Date,
  candidates: List<Candidate>,
  given: Int,
  to_play_off: Int,
  open: Int,
}

pub fn fill(contenders: [Contender], qualifying: Qualifying) -> Seating {
  proved require are_in_order(contenders)

  claim result.cutoff == qualifying.cutoff
  claim are_rows_of(result.candidates, contenders, qualifying.seats)
  claim result.accounts_for(qualifying.seats)

  eligible = contenders.filter(each => each.obstacle is none).map(each => each.place)
  proof eligible_are_in_order(contenders)
  in_reach = eligible.count(place => count_ahead(eligible, place) < qualifying.seats)
  prove in_reach == eligible.count(place => ahead_of(eligible, place) < qualifying.seats)
  candidates = contenders.map(each => Candidate {
    rank: each.rank,
    player: each.player,
    is_protected: each.is_protected,
    points: each.points,
    events: each.events,
    status: status(each, eligible, qualifying.seats, in_reach),
  })

  prove eligible == eligible_places(contenders)
  prove are_rows_of(candidates, contenders, qualifying.seats)
  proof seats_are_used(candidates, contenders, qualifying.seats)
  given = candidates.count(row => row.status is :seat)
  left = qualifying.seats - given
  to_play_off = if candidates.any(row => row.status is :playoff) { left } else { 0 }
  Seating { cutoff: qualifying.cutoff, candidates, given, to_play_off, open: left - to_play_off }
}

// `eligible` has the eligible players' places, in order. The first `in_reach` of them have a seat
// or play off for one.
fn status(contender: Contender, eligible: [Rank], seats: Count, in_reach: Size) -> Status {
  proved require is_ascending(eligible)
  proved require in_reach == eligible.count(place => ahead_of(eligible, place) < seats)

  claim is_due(result, contender, eligible, seats)

  if contender.obstacle is some(obstacle) { return :ineligible(obstacle) }
  ahead = count_ahead(eligible, contender.place)
  proof alternates_follow_the_rest(eligible, seats, contender.place)
  if ahead >= seats { return :alternate(1 + ahead - in_reach) }
  ahead_or_level = count_ahead(eligible, contender.place + 1)
  if ahead_or_level <= seats { :seat } else { :playoff }
}

fn count_ahead(eligible: [Rank], place: Rank) -> Size {
  proved require is_ascending(eligible)
  claim result == ahead_of(eligible, place)

  eligible.partition_point(other => other < place)
}

pub spec fn is_seating_of(seating: Seating, contest: Contest) -> Bool {
  any listed: List<Contender> {
    contest.lists(listed) and are_rows_of(seating.candidates, listed, contest.qualifying.seats)
  }
}

pub spec fn eligible_places(contenders: [Contender]) -> [Int] {
  contenders.filter(each => each.obstacle is none).map(each => each.place)
}

pub spec fn ahead_of(eligible: [Int], place: Int) -> Int { eligible.count(other => other < place) }

// A player has a seat if there's room for everyone eligible who's ahead or level, and is an
// alternate if those ahead leave no room at all.
pub spec fn is_due(status: Status, contender: Contender, eligible: [Int], seats: Int) -> Bool {
  if contender.obstacle is some(obstacle) {
    return status is :ineligible(given) and given == obstacle
  }

  ahead = ahead_of(eligible, contender.place)
  ahead_or_level = ahead_of(eligible, contender.place + 1)
  match status {
    :seat => ahead_or_level <= seats and ahead < seats
    :playoff => ahead < seats < ahead_or_level
    :alternate(number) => ahead >= seats
      and number
        == 1
          + eligible.count(other => other < contender.place and ahead_of(eligible, other) >= seats)
    :ineligible(_) => false
  }
}

pub spec fn are_rows_of(rows: [Candidate], contenders: [Contender], seats: Int) -> Bool {
  rows.size == contenders.size and every at, row in rows {
    row.rank == contenders[at].rank
      and row.player == contenders[at].player
      and row.is_protected == contenders[at].is_protected
      and row.points == contenders[at].points
      and row.events == contenders[at].events
      and is_due(row.status, contenders[at], eligible_places(contenders), seats)
  }
}

pub spec fn Status.is_no_worse_than(self, was: Status) -> Bool {
  match was {
    :seat => self is :seat
    :playoff => self is :seat | :playoff
    :alternate(had) => self is :seat | :playoff or (self is :alternate(number) and number <= had)
    :ineligible(_) => self == was
  }
}

// The two rows are the same, apart from their statuses.
pub spec fn Candidate.has_figures_of(self, other: Candidate) -> Bool {
  @player == other.player
    and @rank == other.rank
    and @is_protected == other.is_protected
    and @events == other.events
    and @points.is_at_least(other.points)
    and other.points.is_at_least(@points)
}

// The list has the player with just this status, or it's none and they aren't on the list.
pub spec fn Seating.gives(self, player: Str, status: Status?) -> Bool {
  (status is not none) == @candidates.any(row => row.player == player)
    and every row in @candidates {
      if row.player == player { status == row.status }
    }
}

// Every seat is given, played off or open. A playoff has more players than seats, and no seat is
// open while an eligible player waits.
pub spec fn Seating.accounts_for(self, seats: Int) -> Bool {
  playing_off = @candidates.count(row => row.status is :playoff)
  @given + @to_play_off + @open == seats
    and @given == @candidates.count(row => row.status is :seat)
    and (if playing_off == 0 { @to_play_off == 0 } else { 0 < @to_play_off < playing_off })
    and @open >= 0
    and if @open > 0 {
      every row in @candidates { row.status is :seat | :ineligible(_) }
    }
}

pub Status is Shown {
  fn text(self) -> Text {
    match self {
      :seat => "seat"
      :playoff => "playoff"
      :alternate(number) => "alternate {number}"
      :ineligible(:declined) => "declined"
      :ineligible(:away) => "away"
      :ineligible(:too_few_events) => "too few events"
    }
  }
}
