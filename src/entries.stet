// An event's entry list: the rank that each player enters on, and what that gets them.
import ./history { Absence, Event }
import ./ledger { Ledger }
import ./protection { Protections, absences_of, kept_rank, latest_of }
import ./ranking { more_points_rank_no_lower, rank_of, ranks_on }
import ./rules { Rank }
import ./seats { Seating, Status }

// A championship has no invitations. It goes by a player's status on its list of seats, which is
// none if they aren't on it.
pub type Admission = invitation(Bool) | status(Status?)

// `rank` is the one that the player enters on, which decides the division and any invitation.
pub data Entry {
  player: Text,
  rank: Rank?,
  is_protected: Bool,
  division: Text?,
  admission: Admission,
}

// Returns the event's players, best first. `seating` is its list of seats if it's a championship.
pub fn entries(
  ledger: Ledger,
  protections: Protections,
  event: Event,
  seating: Seating?,
  absences: ProofOnly<List<Absence>>,
) -> List<Entry> {
  proved require protections.are_granted_for(ledger, absences)
  proved require (seating is none) == (event.qualifying is none)
  proved require if seating is some(list) { list.candidates.all_distinct(row => row.player) }

  claim is_permutation(result.map(row => row.player), event.field().map(player => Text(player)))
  claim every row in result { is_entry_to(ledger, absences, event, row) }
  claim if seating is some(list) {
    every row in result {
      row.admission is :status(status) and list.gives(row.player, status)
    }
  }

  claim are_by_rank(result), follow_points(result, ledger, event.first_day.day_number() - 1)

  own_ranks = ranks_on(ledger, event.eve())
  statuses = seating.map(list => statuses_on(list))
  rows = event.players().map(player => {
    own = own_ranks.get(player)
    kept = protections.better_rank(event, player, own)
    rank = kept else own
    Entry {
      player,
      rank,
      is_protected: kept is not none,
      division: ledger.rules.division(rank),
      admission: if statuses is some(by_player) {
        :status(by_player.get(player))
      } else {
        :invitation(ledger.rules.is_invited(rank))
      },
    }
  })

  prove rows.map(row => row.player) == event.field().map(player => Text(player))
  prove every row in rows { is_entry_to(ledger, absences, event, row) }
  proof more_points_rank_no_lower(ledger, event.eve())
  rows.sorted_by(row => (row.rank is none, row.rank else 1, row.is_protected, row.player[..]))
}

fn statuses_on(seating: Seating) -> Map<Text, Status> {
  proved require seating.candidates.all_distinct(row => row.player)
  claim every player: Text { seating.gives(player, result.get(player)) }

  Map.of(seating.candidates, row => (row.player, row.status))
}

// The row has its player's rank on the eve, or the one that their latest absence protects if they
// use that and it's better. That rank alone decides the invitation, except at a championship.
pub spec fn is_entry_to(ledger: Ledger, absences: [Absence], event: Event, row: Entry) -> Bool {
  own = rank_of(ledger, row.player, event.first_day.day_number() - 1)
  away = absences_of(absences, row.player)
  kept = if event.protects(row.player) and latest_of(away, event.first_day) is some(at) {
    kept_rank(ledger, away[at])
  } else {
    none
  }

  row.is_protected == (kept is some(rank) and (own is not some(held) or rank < held))
    and row.rank == (if row.is_protected { kept } else { own })
    and match row.admission {
      :invitation(is_invited) => event.qualifying is none
        and is_invited == (row.rank is some(entered) and entered <= ledger.rules.invitations)
      :status(_) => event.qualifying is not none
    }
}

// Better ranks come first, and players with none come last.
pub spec fn are_by_rank(rows: [Entry]) -> Bool {
  every later in 0..rows.size {
    every earlier in 0..later {
      if rows[later].rank is some(worse) { rows[earlier].rank is some(held) and held <= worse }
    }
  }
}

// If `a` had at least the points of `b` on the eve, and `b` isn't on a protected rank, then `a` is
// ranked no lower, and is invited if `b` is.
pub spec fn follow_points(rows: [Entry], ledger: Ledger, eve: Int) -> Bool {
  every a in rows {
    every b in rows {
      if not b.is_protected and ledger.ticks_of(a.player, eve) >= ledger.ticks_of(b.player, eve) {
        (a.admission is :invitation(true) or b.admission is not :invitation(true))
          and if b.rank is some(theirs) { a.rank is some(held) and held <= theirs }
      }
    }
  }
}
