part of seats

spec fn is_ascending(places: [Int]) -> Bool {
  every later in 0..places.size {
    every earlier in 0..later { places[earlier] <= places[later] }
  }
}

proof fn eligible_are_in_order(contenders: [Contender]) {
  require are_in_order(contenders)
  claim is_ascending(eligible_places(contenders))
}

// Everyone who's in reach of a seat is ahead of every alternate.
proof fn alternates_follow_the_rest(eligible: [Int], seats: Int, place: Int) {
  claim if ahead_of(eligible, place) >= seats {
    ahead_of(eligible, place)
      == eligible.count(other => ahead_of(eligible, other) < seats)
        + eligible.count(other => other < place and ahead_of(eligible, other) >= seats)
  }

  prove every other in eligible {
    if other >= place { ahead_of(eligible, other) >= ahead_of(eligible, place) }
  }
}

// The seats go to a front part of the eligible players, and those in reach are a longer part.
proof fn places_fill_seats(eligible: [Int], seats: Int) {
  spec seated = eligible.count(place => ahead_of(eligible, place + 1) <= seats)
  spec in_reach = eligible.count(place => ahead_of(eligible, place) < seats)

  require is_ascending(eligible), seats >= 1

  claim seated <= seats
  claim every place in eligible {
    (if ahead_of(eligible, place) < seats < ahead_of(eligible, place + 1) {
      seated < seats < in_reach
    }) and (if ahead_of(eligible, place) >= seats { in_reach >= seats })
  }

  prove every at, place in eligible {
    ahead_of(eligible, place) <= at < ahead_of(eligible, place + 1)
  } by {
    prove eligible[at..].count(other => other < place) == 0
    prove eligible[..at + 1].count(other => other < place + 1) == at + 1
  }

  if eligible.size > seats {
    prove eligible[seats..].count(place => ahead_of(eligible, place + 1) <= seats) == 0
  }

  prove every place in eligible {
    if ahead_of(eligible, place) < seats < ahead_of(eligible, place + 1) {
      seated < seats < in_reach
    }
  }
}

proof fn seats_are_used(rows: [Candidate], contenders: [Contender], seats: Int) {
  spec given = rows.count(row => row.status is :seat)
  spec playing_off = rows.count(row => row.status is :playoff)

  require are_in_order(contenders), are_rows_of(rows, contenders, seats), seats >= 1

  claim given <= seats, if playing_off > 0 { given < seats < given + playing_off }
  claim if rows.any(row => row.status is :alternate(_)) { given + playing_off >= seats }

  spec eligible = eligible_places(contenders)
  eligible_are_in_order(contenders)
  places_fill_seats(eligible, seats)
  prove every each in contenders {
    if each.obstacle is none {
      eligible.has(each.place)
        and ahead_of(eligible, each.place) < ahead_of(eligible, each.place + 1)
    }
  }

  prove given == contenders.count(
    each => each.obstacle is none and ahead_of(eligible, each.place + 1) <= seats
  )
  prove given == eligible.count(place => ahead_of(eligible, place + 1) <= seats)
  prove given + playing_off == rows.count(row => row.status is :seat | :playoff)
  prove given + playing_off
    == contenders.count(each => each.obstacle is none and ahead_of(eligible, each.place) < seats)
  prove given + playing_off == eligible.count(place => ahead_of(eligible, place) < seats)
}
