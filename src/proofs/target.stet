part of target

proof fn last_invited_is_the_line(known: Ledger, today: Int, rows: [Ranked]) {
  spec totals = rows.map(row => row.total.value())
  spec invitations = known.rules.invitations

  require is_best_first(rows), is_permutation(totals, totals_of(known, today))

  claim if invitations <= rows.size { is_line(known, today, rows[invitations - 1].total.value()) }

  if invitations <= rows.size {
    spec line = totals[invitations - 1]
    prove totals[invitations - 1..].count(other => other > line) == 0
    prove totals[..invitations].count(other => other >= line) == invitations
  }
}

// A total can be too large for an Int. `every ticks: Int` would leave those out, but a field of a
// spec record has no limit.
spec data Total { ticks: Int }

// The totals that reach the line are those from the goal up.
spec fn is_goal(known: Ledger, today: Int, goal: Int) -> Bool {
  every total: Total {
    reaches_line(known, today, total.ticks) == (total.ticks >= goal)
  }
}

proof fn line_is_the_goal(known: Ledger, today: Int, goal: Int) {
  require if totals_of(known, today).size < known.rules.invitations {
    goal == 1
  } else {
    is_line(known, today, goal)
  }

  claim is_goal(known, today, goal)
}
