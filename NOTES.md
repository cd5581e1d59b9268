# Notes

## Rules that must always hold

1. An event's value depends only on rankings from before it began, and on how many events its
   players had finished by then.
2. Tied players split the points for their places equally, in exact fractions.
3. An extra result never lowers a total, on any date, while everyone's other finishes, and the ties
   that they're in, stay as they were. That includes what it does to the values of later events.
4. In the standings, nobody is ranked below, or left uninvited in favor of, a player with fewer
   points. On an entry list, only a protected rank may put a player ahead of one with more points,
   and that costs nobody an invitation.
5. A protected rank is used only after an approved absence, and no more often than allowed.
6. The finish that I'm told I need does reach today's line, and no worse finish does.
7. "Booked" is never more than "Entries left", and their difference is exactly how many more entries
   can still be booked on that protected rank.
8. Every event that has ended by a date is either counted in that date's standings or listed as not
   counted, and never both.
9. A championship's seats given, to play off and open add up to its `seats`. None is open while an
   eligible player waits, and only a protected rank puts anyone ahead of a player with more points.
10. One player's decline never leaves another worse off.
11. No result from an event that ends after a championship's cutoff changes its list.
12. An event's value is its base plus the Adds that `results` prints.
13. Recording a championship's entrants or finish changes neither its list of seats nor who spends
    an entry on it. The exception is a no-show who's left in no event. That can't be told from a
    misspelling, so their decline, playoff or absence has the file refused.
14. A championship's entry list never disagrees with its seats.
15. Every report lists each event that had ended, without a finish, by the date that it goes by.
16. Names that differ only in case or invisible marks never become two players or two events.

## Other rules that a user would notice

- Standings are for the end of their date. A result counts from its event's last day.
- A field's strength goes by its players' points, and not by their rank numbers, which would break
  rule 3: a last place can lift someone else's rank, and so change what a later event is worth.
- With `newcomers`, a player is one at an event if they've finished fewer than `events` events that
  ended before its first day, paid or not, however old. They add the lesser of `percent` and
  their band, which keeps rule 3, and no file is refused for that. Nothing else sets them apart.
- Adding a player to an event above someone, or into a tie, takes points from other people. A later
  field may then be weaker, and pay that same player less. The owner accepts this.
- Only a player with more than 0 points has a rank. One without is in the last division.
- Totals that print alike but rank differently aren't marked, since `--exact` tells them apart.
- Everyone who's tied at the last invited rank is invited, so there can be more than `invitations`.
- The invitation line is the total at that rank, and matching it is enough. While fewer players
  than that have points, any points are enough. Protected ranks don't move it.
- A target holds today's line fixed, though rivals will win points at the same event. The player's
  own results do fade until the event ends.
- A finish that's needed is an untied one, and assumes that all the listed entrants come. Every
  target report says so under its table, and that the line may move.
- `fading` and `target` use only results that were in by their date, also to tell who's a newcomer.
  `entries` and `results` use the whole file, so for an event that's still to come they assume no
  other results before it.
- `fading` leaves out a player whose total won't fall, as when only an uncounted result fades.
- A protected rank is for entry only: the order of an entry list, the division, the invitation and a
  championship's seats, where it takes a real one. It earns no points, adds nothing to an event's
  value and moves nobody in the standings. The player chooses when to use it, and the organizer
  records that on the event.
- A player on a protected rank enters on the better of that and their own, and spends an entry
  either way. So does one who's listed for an event that hasn't been played.
- An entry list goes by the ranks on its event's eve, and a protected entry is dated by the event's
  first day.
- "Entries left" on a date counts the events that had begun by then. "Booked" counts those that
  begin after it and spend an entry of that same protected rank, played or not. Entries after a
  later absence aren't among them.
- A new absence replaces the protected rank from the one before, even with a worse one, and unused
  entries are lost.
- Results keep fading during an absence, and the player keeps any rank and invitation that they earn.
- An event with no finish is listed as not counted from its last day on, even if nobody has points.
  The list ends each report, by last day and then by name, and the exit code is still 0.
- An entry list says who's invited, or at a championship who has a seat, but nobody's result is
  refused for want of either.
- A championship with no entrants is refused for that even once it's over, and by the library's
  `value` too. From its last day on, it's listed as not counted.
- A championship's protected players needn't be entered. They're checked as entrants would be, spend
  an entry and are on its list of seats, but add nothing to its value and have no other rows.
- `seats` uses the whole file, so for a cutoff that's still to come it assumes no other results.
- Someone in `declined` or `playoff` gets no row for that alone.
- The whole file is refused if it has an unknown field, two events of one name, a player twice in
  an event, two spellings of a player's name, a player entered during an absence, two absences of a
  player with no day between them, an absence of someone who's in no event's finish or entrants, or
  a protected entry that the rules don't allow.
- So is a file with someone twice in `declined` or `playoff`, or there but in no event's finish or
  entrants. So is one with a championship's protected rank from an absence that began after the
  cutoff, even if the player's own rank is better.
- So are rules in which a worse place pays more, a fading step keeps no less than the one before,
  or a higher band adds less.
- Two names are the same if they differ only in case, in how an accent was typed, in invisible marks,
  in the kind or amount of space around their words, or in which of U+0027, U+2018, U+2019 and
  U+02BC is their apostrophe. I, i, ı and İ are one letter, with or without a separate dot above
  (U+0307). Every control character that isn't a space is an invisible mark. A name with nothing to
  see is refused.
