# Notes

## Rules that must always hold

1. An event's value is its base plus the Adds that `results` prints. Those depend only on rankings
   from before it began, and on how many events its players had finished by then.
2. Tied players split the points for their places equally, in exact fractions.
3. An extra result never lowers a total, on any date, while everyone's other finishes, and the ties
   that they're in, stay as they were. That includes what it does to the values of later events. So
   a field's strength can't go by rank numbers, since a last place can lift someone else's rank.
4. Nobody is ranked below, or left uninvited in favor of, a player with fewer points. The exception
   is a protected rank on an entry list or a list of seats, and that costs nobody an invitation.
5. A protected rank is used only after an approved absence, and no more often than allowed. "Booked"
   is never more than "Entries left", and their difference is exactly how many more entries can still
   be booked on it.
6. The finish that a player is told they need does reach today's line, and no worse finish does.
7. Every event that has ended by the date that a report goes by is either counted or listed there as
   not counted, and never both.
8. A championship's seats given, to play off and open add up to its `seats`, and none is open while
   an eligible player waits. Its entry list never disagrees with its seats.
9. One player's decline never leaves another worse off.
10. No result from an event that ends after a championship's cutoff changes its list of seats.
    Recording its own entrants or finish changes neither that list nor who spends an entry on it. The
    exception is a no-show who's left in no event. That can't be told from a misspelling, so their
    decline, playoff or absence has the file refused.
11. Names that differ only in case or invisible marks never become two players or two events.

## Other rules that a user would notice

- `fading` and `target` use only results that were in by their date, also to tell who's a newcomer.
  `entries`, `results` and `seats` use the whole file, so for an event or a cutoff that's still to
  come they assume no other results before it.
- A protected entry is dated by its event's first day. "Entries left" on a date counts the events
  that had begun by then, and "Booked" those that begin later, played or not, unless they follow
  another absence.
- Results keep fading during an absence, and the player keeps any rank and invitation that they earn.
- Nobody's result is refused for want of an invitation or a seat.
- An event with no finish is listed as not counted from its last day on, even if nobody has points or
  it's a championship with no entrants. The list goes by last day and then by name, and the exit code
  is still 0.
- A championship with no entrants is refused for that even once it's over, and by the library's
  `value` too.
- The whole file is refused if it has an unknown field, two events of one name, a player twice in
  an event, a player entered during an absence, two absences of a player with no day between them, or
  a protected entry that the rules don't allow.
- So is a file with someone twice in `declined` or `playoff`, or there but in no event's finish or
  entrants. So is one with a championship's protected rank from an absence that began after the
  cutoff, even if the player's own rank is better.
- So are rules in which a worse place pays more, a fading step keeps no less than the one before,
  or a higher band adds less. A newcomers' `percent` that's above a band isn't refused.
- The apostrophes that count as one are U+0027, U+2018, U+2019 and U+02BC. Every control character
  that isn't a space is an invisible mark. A name with nothing to see is refused.
