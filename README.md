# Pinball Circuit Rankings

This program ranks the players of a pinball circuit, so that its organizer can decide invitations and
divisions. You keep the circuit's rules, results and approved absences in one JSON file, and a command
prints the standings for any date. The command calls itself `pinrank`, and is built on a library that
other Stet programs can use too.

## Print the standings

Run `stet build` in this folder, which builds the command as tmp/main. Then try the example circuit:

    $ tmp/main standings example/circuit.json --on 2027-01-09
    Standings on 2027-01-09
    Rank  Player  Points  Division  Invited
       1  Ana     267.80  A         yes
       2  Eli     169.27  A         yes
       3  Cleo    165.27  A         yes
       4  Ben     157.10  A         yes
       5  Finn    133.45  A         no
       6  Dara    125.45  B         no
       7  Hana    119.72  B         no
       8  Gus      72.25  B         no

    Protected ranks
    Rank  Player  Entries left  Booked  Days left
       1  Dara               1       1        140

A player wins points for their place at each event, and a stronger field makes an event worth more.
A result counts from its event's last day, and then fades as it ages. A player's total is the sum of
their best few results at the end of the date, and only those who have points are ranked. Players
with equal totals share a rank, so everyone who's level at the last invited rank is invited.

A **protected rank** is for a player who's back from an approved absence. It's the rank that they had
on the day before they left, and they may enter a few events on it, for a limited time. It helps them
on an entry list or a championship's list of seats, but it earns no points and changes no standings.
Above, Dara may enter one more event at rank 1. That entry is already `Booked` for a later event, and
only `Entries left` minus `Booked` can still be booked. `Days left` is how long the rank can still be
used, and stops at the day before the player's next absence if that comes sooner.

## The other reports

### What an event paid

    $ tmp/main results example/circuit.json "Harvest Flip"
    Harvest Flip, 2026-09-19: worth 82% of the local table
    Place  Player  Adds  Points
        1  Finn      5%   82.00
       =2  Cleo      5%   42.37
       =2  Eli       5%   42.37
       =2  Hana      5%   42.37
        5  Ben      10%   16.40
        6  Gus       2%    8.20

An event pays a percentage of its table of points, which is called its value. `Adds` is what each
player added to that value by coming, and it goes by their points on the day before the event began.
Here the circuit's base of 50% and the players' 32% make 82%. The three who tied for second split the
points for second, third and fourth place equally.

### The points that are about to fade

    $ tmp/main fading example/circuit.json --on 2026-04-01 --days 30
    Points to defend after 2026-04-01, through 2026-05-01
    Rank  Player  Points  To defend  Fades on    Result        From     To   Total
       1  Ana     214.95      12.08  2026-04-12  Spring Tilt  24.15  12.08  202.88
       2  Cleo    160.13      20.70  2026-04-12  Spring Tilt  41.40  20.70  139.43
       3  Dara    133.00      34.50  2026-04-12  Spring Tilt  69.00  34.50   98.50
       4  Ben     124.50      20.70  2026-04-12  Spring Tilt  41.40  20.70  103.80
       6  Gus      45.75       6.90  2026-04-12  Spring Tilt  13.80   6.90   38.85

`To defend` is how far a player's total will fall in those days if they don't play again. Each line
shows a result that fades, what it's worth before and after, and the player's `Total` at the end of
that day. The total can fall by less than the result does, since another result may then count in its
place. A player whose total won't fall is left out.

### An entry list

    $ tmp/main entries example/circuit.json "Frostbite 2027"
    Frostbite 2027, 2027-01-30: worth 92% of the major table
    Rank  Player            Division  Invited
       1  Ana               A         yes
       1  Dara (protected)  A         yes
       3  Finn              A         yes
       4  Ben               A         yes
       5  Cleo              A         no
       6  Hana              B         no
       8  Gus               B         no
       -  Ivo               B         no

The list goes by the ranks on the day before the event begins. A player who uses a protected rank
gets the better of that and their own, and spends an entry either way. A player with no rank is in the
last division.

### The finish that each entrant needs

    $ tmp/main target example/circuit.json "Frostbite 2027" --on 2027-01-09
    Frostbite 2027, 2027-01-30: worth 92% of the major table
    Invitation line on 2027-01-09: 157.10 points
    Player  Without it  With a win  Finish needed
    Ana         164.80      334.00  none
    Finn        120.68      291.90  top 4
    Ben         120.25      283.55  top 4
    Cleo        114.17      277.47  top 4
    Hana        106.94      278.17  top 4
    Dara         61.45      245.45  top 2
    Gus          59.48      235.28  top 2
    Ivo           0.00      184.00  win
    This assumes an untied finish, with every entrant there. The line may move.

The invitation line is the lowest invited total on that date, and matching it is enough. While there
are invitations to spare, any points reach it. A player's two totals are for the event's last day,
after fading. The line is held still, though rivals will win points too, so reaching it doesn't
promise an invitation.

### A championship's seats

A championship is an event with a set number of seats, which go by the standings on a cutoff date.

    $ tmp/main seats example/finals.json Finals
    Seats at Finals, by the standings on 2027-01-09
    Rank  Player            Points  Events  Status
       1  Ana               267.80       2  seat
       1  Dara (protected)  125.45       1  seat
       2  Eli               169.27       3  declined
       3  Cleo              165.27       1  too few events
       4  Ben               157.10       2  away
       5  Finn              133.45       2  seat
       7  Hana              119.72       2  alternate 1
       8  Gus                72.25       2  alternate 2
    Seats given: 3. To play off: 0. Open: 0.

The list has everyone with points on the cutoff, and everyone who claims a protected rank there. It
goes by rank, or by the protected rank if that's better, and then by exact points. Next come single
results after fading, from the best down, even those that don't count. Last is the order of any
playoff, with those who are named in it ahead of the rest. Players who are still level print by name,
but a name never decides a seat.

A player gets no seat if they have `declined`, or else are `away` on any of the event's days, or else
have `too few events` and claim no protected rank. The others each get a `seat` in order, so a
protected rank takes a real one. A level group that's too large for the seats that are left gets
`playoff`. The rest are alternates, and level ones share a number. The last line counts seats, not
players.

At a championship, `entries` has Status in place of Invited. That's what `seats` prints for the
player, or `-` if they aren't on its list. The ranks, order and divisions still go by the day before
the event.

### In every report

**A report ends with any events that had ended but have no finish yet.** It doesn't count them, so
look there before you send invitations. That list goes by `--on` for `standings`, `fading` and
`target`, by the day before the event begins for `entries` and `results`, and by the cutoff for
`seats`.

`--on` is today unless you give it, and `--days` is 90. Points are only rounded when they're printed,
so two totals can look alike and rank differently. `--exact` prints them as fractions.

The exit code is 1 for a mistake in the file, or for an event that's unknown, over, or without the
entrants or qualifying rules that the report needs. It's 2 for a bad command line or a file that can't
be read, and 3 if the output was lost.

## Write your own file

Start from [example/circuit.json](example/circuit.json). It has `rules`, `events` and `absences`.

| Rule | What it says |
|-|-|
| `best_results` | How many of a player's results count, chosen after fading |
| `invitations` | The worst rank that's invited |
| `tables` | The points for each place, with up to two decimals. Later places get none |
| `fading` | The percent that a result keeps, from so many days after its event's last day |
| `field` | An event's value is `base_percent`, plus a `percent` for each player: that of the highest of the `bands` that their points have reached |
| `field.newcomers` | A player who has finished fewer than `events` events adds this `percent` in place of their band. It may be left out |
| `protection` | How many `entries` a returning player may make on a protected rank, and `within_days` of the absence's last day |
| `divisions` | The rank from which each division starts. It may be left out |

With `"newcomers": {"events": 2, "percent": 1}` in `field`, a player adds 1% until they've finished
two events that ended before this one's first day. Every finish counts, paid or not, however old.
Being an entrant doesn't. **A newcomer never adds more than their band would,** or else an extra result
could lower a total. So for the rate to be flat, have a band from 0 points that adds at least as much.

An event lists its `entrants` until it's played, and then its `finish` instead:
`[["Ana"], ["Ben", "Cleo"], ["Eli"]]` has Ben and Cleo tied for second, and Eli fourth. Its
`protected` lists those who choose to enter it on a protected rank. An absence is refused unless its
player is in some event's `finish` or `entrants`.

**A new absence replaces the protected rank from the one before, even with a worse one.** Unused
entries are lost too. So check a returning player's rank before you approve another absence, however
short.

Spell each player's name one way. A file is refused if it has two spellings that differ only in
case, spacing, invisible marks such as control characters, or how an accent or an apostrophe was
typed, as O'Neil and O’Neil do. I, i, ı and İ count as one letter, however the dot is typed, so
Yılmaz and Yilmaz are refused too. An event can be asked for by any such spelling.

To make an event a championship, give it `qualifying`, as in
[example/finals.json](example/finals.json).

| Field | What it says |
|-|-|
| `cutoff` | The date whose standings decide, which is before the event's first day |
| `seats` | How many there are, at least 1 |
| `min_events` | How many events a player has to have finished by the cutoff, paid or not. The Events column counts them. It may be left out |
| `since` | Only events that ended on this date or later count toward that. It may be left out |
| `declined` | The players who won't come, if any |
| `playoff` | The order in which level players finished a playoff, if there was one |

A championship may have neither `entrants` nor a `finish`. Until it has one, `results`, `entries` and
`target` refuse it. Its protected players needn't be entered, then or later, so leave them in
`protected` when you record who came. They're checked as entrants would be, and each spends an entry,
seated or not. One who isn't entered adds nothing to its value, and has no row in those three reports.

## Limits to know about

- **Other lookalikes and misspellings make a different player,** with no warning. "Ann-Marie" with a
  pasted hyphen (U+2010 or U+2011) gets a second row that looks just like the first, and "ONeil" in a
  finish takes that result away from O'Neil.
- **A mistyped year gets no warning.** A finish that's dated next year is left out of today's
  standings, and isn't listed as missing. A first day that's a year early changes the event's value.
- **An event that's entered twice under different names counts twice,** with no warning.
- **A no-show can have the file refused.** If you replace an event's entrants with a finish, someone
  may be left in no event at all. Their absence, decline or playoff then looks like a misspelling, and
  has to be taken out.
- **Reports get slow when players have thousands of results that never fade to 0.** With 70 regulars
  at each of 2,400 events, a report takes about 7 seconds, or under 2 if results are gone after two
  years.

## Use the library

Add it to a Stet project with `stet add THIS_FOLDER club/pinball`, under any scope in place of
`club`. [pinball.stet](pinball.stet) lists its types, and [src/circuit.stet](src/circuit.stet) has
the calls: `replay`, and then `standings`, `not_counted`, `protected_ranks`, `value`, `payouts`,
`entries`, `defenses`, `chase` and `seats`. They return records with exact fractions, and touch no
files or clocks. An entry's `admission` is an `invitation`, or at a championship a `status`.
src/report.stet turns the records into the tables above.

```stet
import time { Date }
import club/pinball { Circuit, History }

pub fn invited(file: [u8], date: Date) -> List<Text> {
  circuit = Circuit.replay(History.from_json(file))
  circuit.standings(date).filter(row => row.is_invited).map(row => row.player)
}
```

## What's proved, and what's only tested

A rule that's proved holds in every answer that the library gives, for any circuit that it accepts.
A rule that's tested has held on the cases that were tried. The proofs cover the figures that the
library works out, and not how they're read in or printed. Programmers will find the claims in
[src/circuit.stet](src/circuit.stet) and [src/guarantees.stet](src/guarantees.stet).

### Proved

- **Totals and ranks are right.** A total is the sum of the player's best results after fading. The
  standings have everyone with points, and nobody is ranked below, or left uninvited in favor of, a
  player with no more points.
- **An event's value goes only by its players, as they stood on the day before it began.** It's the
  base plus their Adds, with newcomers rated as above. No absence or later result changes it.
- **Tied players split the points for their places equally,** with nothing lost.
- **An extra result lowers nobody's total,** if it's a new event or comes below all who finished one.
  That assumes that each tie's names stay in the order they were written. Adding a player higher up, or
  into a tie, takes points from others, and can even lower that player's own total.
- **An event that has ended is either counted or listed as not counted,** and never both.
- **A protected rank has to be earned.** It's only used after an absence, within the days and entries
  allowed, and at a championship only if the absence had begun by the cutoff. Every absence is that of
  someone who's in an event.
- **Entries left, Booked and Days left are right,** while everyone's points stay as they are. For a
  championship, the cutoff has to be met as well.
- **Entry lists follow the ranks.** Only a protected rank puts a player ahead of one with more points,
  and it costs nobody an invitation. A championship's entry list agrees with its seats.
- **A target is exact.** The finishes that it names reach today's line, and no worse one does. That
  assumes an untied finish, just the listed entrants and no other new results. The line may still
  move, so an invitation isn't promised.
- **Seats are filled as described above.** Every seat is given, played off or open, and none is open
  while an eligible player waits.
- **A decline hurts nobody else.** They don't lose a seat or a place in a playoff, or move down the
  alternates.
- **No result after the cutoff changes a championship's list,** and nor do its own entrants or finish.

Where a rule speaks of a change, such as a decline or a new result, it's only proved if the file is
still accepted afterward. That reducing a fraction keeps its value is checked on every call.

### Only tested

- The program accepts a sound file, finds the event that you name, and doesn't crash.
- It refuses two spellings of one name. The proofs take names letter for letter, and show only that
  no two events share one and that nobody is twice in a finish.
- It accepts the bookings that Entries left, Booked and Days left allow, and refuses one too many or
  one that's a day too late.
- It still accepts a championship that had no players once you record who came, with the same
  protected entries spent.
- A decline never leaves those who are still in a playoff with more rivals or fewer seats.
- The divisions and the whole `fading` report are right, and fractions are in their lowest terms.
- Protected ranks, missing finishes, targets, entrants on one rank and level players on a
  championship's list come in the right order.
- Reading the file, its other refusals, the command line, rounding and all that's printed are right.
  That includes each report's missing finishes, and the statuses that `entries` prints.

The library's answers are compared with a slow, separate model on generated seasons of up to five
players and seven events, with varied rules, ties, absences and championships. Names are tried in
generated spellings, and with every control character and every letter that has a case. Scripts run
the examples on this page, and each report on 2,400 events of 61 players, which takes under a second.
To check it all, run `stet prove --thorough`, and then `stet test --thorough --scripts`.
