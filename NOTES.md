# Notes

## Open questions about the spec

1. **Is a field's strength read from its players' ranking points, or from their rank numbers?**
   From their points. With rank numbers, rule 3 below would be false: Ann comes last somewhere, her
   being there lifts Bo past Cy, and a later event that Ann won against Cy is then worth less.
2. **What is a protected rank good for?** For entry only: the order of an entry list, the division
   and the invitation. It earns no points, adds nothing to an event's value and moves nobody in the
   standings. The player chooses when to use it, and the organizer records that on the event.
3. **Does the invitation line move while a player chases it?** No. It's today's line, as the spec
   says, though rivals will win points at the same event. The player's own results do fade until
   the event ends.

[REVIEWS.md](REVIEWS.md) has seven more for the owner to decide, each with a case that could hurt a
player.

## Rules that must always hold

1. An event's value depends only on rankings from before it began.
2. Tied players split the points for their places equally, in exact fractions.
3. An extra result never lowers a total, on any date, while everyone's other finishes, and the ties
   that they're in, stay as they were. That includes what it does to the values of later events.
4. Nobody is ranked below, or left uninvited in favor of, a player with fewer points.
5. A protected rank is used only after an approved absence, and no more often than allowed.
6. The finish that I'm told I need does reach today's line, and no worse finish does.

## Other rules that a user would notice

- Standings are for the end of their date. A result counts from its event's last day.
- Adding a player to an event above someone, or into a tie, takes points from other people. A later
  field may then be weaker, and pay that same player less. The owner accepts this.
- Only a player with more than 0 points has a rank. One without is in the last division.
- Everyone who's tied at the last invited rank is invited, so there can be more than `invitations`.
- The invitation line is the total at that rank, and matching it is enough. While fewer players
  than that have points, any points are enough. Protected ranks don't move it.
- A finish that's needed is an untied one, and assumes that all the listed entrants come.
- `fading` and `target` use only results that were in by their date. `entries` and `results` use
  the whole file, so for an event that's still to come they assume no other results before it.
- `fading` leaves out a player whose total won't fall, as when only an uncounted result fades.
- A player on a protected rank enters on the better of that and their own, and spends an entry
  either way. So does one who's listed for an event that hasn't been played.
- An entry list goes by the ranks on its event's eve, and a protected entry is dated by the event's
  first day. A protected rank can put a player ahead of one with more points there, but it takes
  nobody's rank or invitation away.
- "Entries left" on a date counts the events that had begun by then, and not later bookings.
- A new absence ends the protected rank from the one before, and unused entries are lost.
- Results keep fading during an absence, and the player keeps any rank and invitation that they earn.
- An absence of someone who's in no event is accepted, and protects nothing.
- An event that's over but has no finish is left out of the standings, with no warning.
- An entry list says who's invited, but an uninvited player's result isn't refused.
- The whole file is refused if it has an unknown field, two events of one name, a player twice in
  an event, two spellings of a player's name, a player entered during an absence, two absences of a
  player with no day between them, or a protected entry that the rules don't allow.
- So are rules in which a worse place pays more, a fading step keeps no less than the one before,
  or a higher band adds less.
- Two names are the same if they differ only in case, in how an accent was typed, in invisible marks,
  or in the kind or amount of space around their words. A name with nothing to see is refused.
