# Notes

## Open questions about the spec

1. **Is a field's strength read from its players' ranking points, or from their rank numbers?**
   From their points. With rank numbers, rule 3 below would be false: Ann comes last somewhere, her
   being there lifts Bo past Cy, and a later event that Ann won against Cy is then worth less.
2. **How far does "an extra poor result never lowers a total" reach?** Adding a player to any event
   in last place, alone, lowers nobody's total on any date. Adding her higher up, or into a tie,
   also takes points from other people, so a later field may be weaker and pay her less. That's
   allowed, since their results changed too.
3. **What is a protected rank good for?** For entry only: the order of an entry list, the division
   and the invitation. It earns no points, adds nothing to an event's value and moves nobody in the
   standings. The player chooses when to use it, and the organizer records that on the event.
4. **Does the invitation line move while a player chases it?** No. It's today's line, as the spec
   says, though rivals will win points at the same event. The player's own results do fade until
   the event ends.

## Rules that must always hold

1. An event's value depends only on rankings from before it began.
2. Tied players split the points for their places equally, in exact fractions.
3. An extra poor result never lowers a player's points total.
4. Nobody is ranked below, or left uninvited in favor of, a player with fewer points.
5. A protected rank is used only after an approved absence, and no more often than allowed.
6. The finish that I'm told I need does reach today's line, and no worse finish does.
