// Gives a championship's seats to its contenders. Only their places decide, and never their names.
import time { Date }
import ./contenders { Contender, Obstacle }
import ./fraction { Fraction }
import ./history { Qualifying }
import ./rules { Count, Rank }

// Alternates who are level share a number, and the next number skips past them.
pub type Status = seat | playoff | alternate(Rank) | ineligible(Obstacle)

// `rank` is the protected one if `is_protected`, and `events` is what `min_events` is compared
// with.
pub data Candidate {
  rank: Rank,
  player: Text,
  is_protected: Bool,
  points: Fraction,
  events: Size,
  status: Status,
}

// `given`, `to_play_off` and `open` count seats, and not players.
pub data Seating {
  cutoff: Date,
  candidates: List<Candidate>,
  given: Int,
  to_play_off: Int,
  open: Int,
}

// The contenders are best first.
pub fn fill(contenders: [Contender], qualifying: Qualifying) -> Seating {
  eligible = contenders.filter(each => each.obstacle is none).map(each => each.place)
  in_reach =
    eligible.count(place => eligible.partition_point(other => other < place) < qualifying.seats)
  candidates = contenders.map(each => Candidate {
    rank: each.rank,
    player: each.player,
    is_protected: each.is_protected,
    points: each.points,
    events: each.events,
    status: status(each, eligible, qualifying.seats, in_reach),
  })

  given = candidates.count(row => row.status is :seat)
  left = qualifying.seats - given
  to_play_off = if candidates.any(row => row.status is :playoff) { left } else { 0 }
  Seating { cutoff: qualifying.cutoff, candidates, given, to_play_off, open: left - to_play_off }
}

// `eligible` has the eligible players' places, in order. The first `in_reach` of them have a seat
// or play off for one.
fn status(contender: Contender, eligible: [Rank], seats: Count, in_reach: Size) -> Status {
  if contender.obstacle is some(obstacle) { return :ineligible(obstacle) }
  ahead = eligible.partition_point(place => place < contender.place)
  if ahead >= seats { return :alternate(1 + ahead - in_reach) }
  ahead_or_level = eligible.partition_point(place => place <= contender.place)
  if ahead_or_level <= seats { :seat } else { :playoff }
}

pub Status is Shown {
  fn text(self) -> Text {
    match self {
      :seat => "seat"
      :playoff => "playoff"
      :alternate(number) => "alternate {number}"
      :ineligible(:declined) => "declined"
      :ineligible(:away) => "away"
      :ineligible(:too_few_events) => "too few events"
    }
  }
}
