# Pinball Circuit Rankings

A library that replays a circuit's tournaments into fading ranking points, and `pinrank`, a small
command that drives it. It values each event by its field at the time, keeps each player's best
results, and shows what they have to defend. `stet build` builds the command as tmp/main.

    tmp/main standings example/circuit.json --on 2027-01-09
    tmp/main results example/circuit.json "Harvest Flip" --exact
    tmp/main entries example/circuit.json "Frostbite 2027"
    tmp/main fading example/circuit.json --on 2027-01-09 --days 30
    tmp/main seats example/finals.json Finals
    tmp/main target example/circuit.json "Frostbite 2027" --on 2027-01-09

The last one prints the finish that each entrant needs:

    Frostbite 2027, 2027-01-30: worth 92% of the major table
    Invitation line on 2027-01-09: 157.10 points
    Player  Without it  With a win  Finish needed
    Ana         164.80      334.00  none
    Finn        120.68      291.90  top 4
    Ben         120.25      283.55  top 4
    Cleo        114.17      277.47  top 4
    Hana        106.94      278.17  top 4
    Dara         61.45      245.45  top 2
    Gus          59.48      235.28  top 2
    Ivo           0.00      184.00  win
    This assumes an untied finish, with every entrant there. The line may move.

Under the standings are the protected ranks that are in force. `Booked` is how many of a player's
`Entries left` already go to later events, so only the difference can still be booked. `Days left`
stop at the day before the player's next absence begins, if that's sooner than `within_days` allows.

Every report ends with any events that had ended, but have no finish yet, by the date that it goes
by. That's `--on` for `standings`, `fading` and `target`, the day before the event begins for
`entries` and `results`, and the cutoff for `seats`. The report doesn't count them, so look there
before you send invitations.

`--on` is today unless you give it, and `--days` is 90. Points are only rounded when they're
printed, and `--exact` prints them as fractions. The exit code is 1 for a mistake in the file or an
event that's unknown, over, or without the entrants or qualifying rules that the report needs. It's 2
for a bad command line or a file that can't be read, and 3 if the output was lost.

## The file

Start from [example/circuit.json](example/circuit.json). It has `rules`, `events` and `absences`.

| Rule | What it says |
|-|-|
| `best_results` | How many of a player's results count, chosen after fading |
| `invitations` | The worst rank that's invited |
| `tables` | The points for each place, with up to two decimals. Later places get none |
| `fading` | The percent that a result keeps, from so many days after its event's last day |
| `field` | An event pays its table times `base_percent`, plus a `percent` for each player: that of the highest band that their points had reached on the day before it began |
| `field.newcomers` | A player who has finished fewer than `events` events adds this `percent` in place of their band. It may be left out |
| `protection` | How many `entries` a returning player may make on a protected rank, and `within_days` of the absence's last day |
| `divisions` | The rank from which each division starts. It may be left out |

With `"newcomers": {"events": 2, "percent": 1}` in `field`, a player adds 1% until they've finished
two events that ended before this one's first day. Every finish counts, paid or not, however old.
Being an entrant doesn't. **A newcomer never adds more than their band would,** or else an extra result
could lower a total. So for the rate to be flat, have a band from 0 points that adds at least as much.

An event lists its `entrants` until it's played, and then its `finish` instead:
`[["Ana"], ["Ben", "Cleo"], ["Eli"]]` has Ben and Cleo tied for second, and Eli fourth. `protected`
lists those who enter on the rank that they had the day before their absence began. An absence is
refused unless its player is in some event's `finish` or `entrants`.

**A new absence replaces the protected rank from the one before, even with a worse one.** Unused
entries are lost too. So check a returning player's rank before you approve another absence, however
short.

Spell each player's name one way. A file is refused if it has two spellings that differ only in
case, spacing, invisible marks such as control characters, or how an accent or an apostrophe was
typed, as O'Neil and O’Neil do. I, i, ı and İ count as one letter, however the dot is typed, so
Yılmaz and Yilmaz are refused too. An event can be asked for by any such spelling.

**Other lookalikes and misspellings still make a different player,** with no warning. "Ann-Marie"
with a pasted hyphen (U+2010 or U+2011) gets a second row that looks just like the first, and "ONeil"
in a finish takes that result away from O'Neil.

## A championship's seats

An event with `qualifying` is a championship, as in [example/finals.json](example/finals.json).

| Field | What it says |
|-|-|
| `cutoff` | The date whose standings decide, which is before the event's first day |
| `seats` | How many there are, at least 1 |
| `min_events` | How many events a player has to have finished by the cutoff, paid or not. It may be left out |
| `since` | Only events that ended on this date or later count toward that. It may be left out |
| `declined` | The players who won't come, if any |
| `playoff` | The order in which level players finished a playoff, if there was one |

`seats` prints its list, and then any events that aren't counted on the cutoff date:

    Seats at Finals, by the standings on 2027-01-09
    Rank  Player            Points  Events  Status
       1  Ana               267.80       2  seat
       1  Dara (protected)  125.45       1  seat
       2  Eli               169.27       3  declined
       3  Cleo              165.27       1  too few events
       4  Ben               157.10       2  away
       5  Finn              133.45       2  seat
       7  Hana              119.72       2  alternate 1
       8  Gus                72.25       2  alternate 2
    Seats given: 3. To play off: 0. Open: 0.

The list has everyone with points on the cutoff and everyone in the event's `protected`. It goes by
rank, or a claimed protected rank if that's better, and then by exact points. Next come single
results after fading, from the best down, even those that don't count. Last is the order in
`playoff`, with those named ahead of the rest. Players who are still level print by name, but a name
never decides a seat.

A player has `declined`, or else is `away` if an absence covers any of the event's days, or else has
`too few events`, unless they're in `protected`. The others each get a `seat` in order, so a protected
rank takes a real one. A level group that's too large for the seats that are left gets `playoff`.
The rest are alternates, and level ones share a number. The last line counts seats, not players.

At a championship, `entries` has Status in place of Invited. That's what `seats` prints for the
player, or `-` if they aren't on its list. The ranks, order and divisions still go by the day before
the event, as at any other. In the library, an entry's `admission` is an `invitation` or a `status`.

A championship may have neither `entrants` nor a `finish`. Until it has one, `results`, `entries` and
`target` refuse it. Its protected players needn't be entered, then or later, so leave them in
`protected` when you record who came. They're checked as entrants would be, and each spends an entry,
seated or not. One who isn't entered adds nothing to its value, and has no row in those three reports.

## The library

Add it to a Stet project with `stet add THIS_FOLDER club/pinball`, under any scope in place of
`club`. [pinball.stet](pinball.stet) lists its types, and [src/circuit.stet](src/circuit.stet) has
the calls: `replay`, and then `standings`, `not_counted`, `protected_ranks`, `value`, `payouts`,
`entries`, `defenses`, `chase` and `seats`. They return records with exact fractions, and touch no
files or clocks. src/report.stet turns them into the tables above.

```stet
import time { Date }
import club/pinball { Circuit, History }

pub fn invited(file: [u8], date: Date) -> List<Text> {
  circuit = Circuit.replay(History.from_json(file))
  circuit.standings(date).filter(row => row.is_invited).map(row => row.player)
}
```

## What's proved, and what's only tested

These are proved of the library's answers, for every history that it accepts. The claims are in
[src/circuit.stet](src/circuit.stet) and [src/guarantees.stet](src/guarantees.stet).

- **Totals.** A player has one result for each event that they finished, and no others. Their total
  is the sum of their best `best_results`, after fading, from the events that have ended.
- **Values.** An event's value is the base plus what its players add on the day before it began.
  Once it's played, that's the base plus the Adds in its results. No absence changes it, nor does a
  protected player who isn't entered, and nor does any other event that hadn't ended by then.
- **Newcomers.** A newcomer at an event is a player with fewer than `events` finishes before its first
  day. They add `percent` or their band, whichever is less, and everyone else adds their band. So the
  rate is flat if a band from 0 points adds at least `percent`.
- **Ties.** Tied players get equal shares, which add up to exactly the points for their places at
  the event's value.
- **Extra results.** Adding an event, or adding players below all who finished one, lowers nobody's
  points on any date, even through the values of later events. Adding a player higher up, or into a
  tie, isn't covered, and can lower that player's own total.
- **Ranks and invitations.** The standings have everyone with points, once and best first. A rank is
  one more than the number of higher totals, and it's invited exactly if it's within `invitations`.
  Nobody there is ranked below, or left uninvited in favor of, a player who has no more points.
- **Missing finishes.** The events that are listed as not counted are just those that have ended and
  have no finish. A listed event is in nobody's results. Any other that has ended is in the results
  of all its players.
- **Absences.** Every absence is that of someone in an event's finish or entrants.
- **Protected ranks.** A protected rank is the player's on the day before their latest absence
  began. It's only used after that absence, within the days allowed and no more often than allowed.
  It's only used at a championship if that absence had begun by the cutoff.
- **Bookings.** The protected ranks that are shown for a date are just those in force, with the right
  numbers of days left, entries left and entries booked. No more are booked than are left, and the
  rules above allow exactly the difference to be booked still. From that date on, a booking at an
  event with no cutoff is in time for that rank on just the days that are left. The player's next
  absence begins after them.
- **Entry lists.** A list has each of the event's players, by their rank on the day before it, or by
  their protected rank if they use it and it's better. That rank alone decides the invitation. So
  only a player on a protected rank can come ahead of one with more points, and they cost nobody an
  invitation. At a championship there are no invitations, and each player has exactly their status on
  its list of seats, or none if they aren't on it.
- **Targets.** The line is the lowest invited total in today's standings. If fewer players than
  `invitations` have points, any points reach it. On the event's last day, a player has reached that
  line exactly if they finished where their target said, provided that they're untied, just the listed
  players came, and there are no other new results. The line may have moved by then, so reaching it
  doesn't promise an invitation.
- **Seats.** A championship's list has the players, ranks, points, Events, order and statuses that
  are described above. Seats given, to play off and open add up to `seats`, and a playoff has more
  players than seats. None is open while an eligible player waits, and only a player on a protected
  rank can be ahead of one with more points.
- **Declines.** When more players decline, nobody else loses a seat, drops from a playoff to the
  alternates or gets a higher alternate's number.
- **Later results.** No result from an event that ends after a championship's cutoff changes who's on
  its list, anything in their rows, or who's ahead of whom. Nor do its own entrants and finish.

The proofs stop here:

- They're about the answers that are given. That a call doesn't panic, refuse a sound file or fail
  to find an event is only tested. Where a rule speaks of a change, such as a decline or a new result,
  it's proved only if the file is still accepted afterward.
- They take names letter for letter, and prove that no two events share one and that nobody is twice
  in a finish. Refusing two spellings of one name is only tested, on generated spellings, on
  every letter that has a case and on every control character.
- The rule on extra results is proved with each tie's names left in the order they were written.
- That reducing a fraction to lowest terms keeps its value is checked on every call. That the terms
  are then the lowest is only tested.
- What can still be booked is proved with everyone's points as they are. That a file with those
  bookings is then accepted, and with one more is refused, is tested on generated seasons. That it's
  accepted with a booking on any of the days left, and refused with one on the next day, is tested on
  generated absences.
- That each report prints the missing finishes of its own date, and that `entries` prints the
  statuses that `seats` does, is tested on generated seasons.
- That a decline never leaves a playoff with more players or fewer seats, for those still in it, is
  tested on generated seasons.
- That a championship with no players yet is still accepted once its entrants or finish are recorded,
  with the same entries spent, is tested on generated seasons. Replacing its entrants with a finish
  can have the file refused: that happens if it leaves someone who has an absence, or is in `declined`
  or `playoff`, in no event at all.
- Divisions, the points to defend, and the order of protected ranks, of uncounted events, of entrants
  on one rank and of level players on a championship's list are only tested, against a slow model.
- Reading the file, its other refusals, the order of targets, the command line, rounding and all
  that's printed are tested by examples.

The model is compared with each call's answers on generated seasons of up to five players and seven
events. They vary the tables, base, bands, newcomers' rate, fading steps, divisions and limits, and
have ties, events of several days, unplayed events, absences and protected entries. Some add a
championship. A script runs each report on 2,400 events of 61 players, which takes under a second
each. Another runs the sample above from a new project.
