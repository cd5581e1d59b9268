# Pinball Circuit Rankings

A library that replays a circuit's tournaments into fading ranking points, and `pinrank`, a small
command that drives it. It values each event by its field at the time, keeps each player's best
results, and shows what they have to defend. `stet build` builds the command as tmp/main.

    tmp/main standings example/circuit.json --on 2027-01-09
    tmp/main results example/circuit.json "Harvest Flip" --exact
    tmp/main entries example/circuit.json "Frostbite 2027"
    tmp/main fading example/circuit.json --on 2027-01-09 --days 30
    tmp/main target example/circuit.json "Frostbite 2027" --on 2027-01-09

The last one prints the finish that each entrant needs:

    Frostbite 2027, 2027-01-30: worth 92% of the major table
    Invitation line on 2027-01-09: 157.10 points
    Player  Without it  With a win  Finish needed
    Ana         164.80      334.00  none
    Finn        120.68      291.90  top 4
    Ben         120.25      283.55  top 4
    Cleo        114.17      277.47  top 4
    Hana        106.94      278.17  top 4
    Dara         61.45      245.45  top 2
    Gus          59.48      235.28  top 2
    Ivo           0.00      184.00  win

`--on` is today unless you give it, and `--days` is 90. Points are only rounded when they're
printed, and `--exact` prints them as fractions. The exit code is 1 for a mistake in the file or an
event that's unknown or over, 2 for a bad command line or a file that can't be read, and 3 if the
output was lost.

## The file

Start from [example/circuit.json](example/circuit.json). It has `rules`, `events` and `absences`.

| Rule | What it says |
|-|-|
| `best_results` | How many of a player's results count, chosen after fading |
| `invitations` | The worst rank that's invited |
| `tables` | The points for each place, with up to two decimals. Later places get none |
| `fading` | The percent that a result keeps, from so many days after its event's last day |
| `field` | An event pays its table times `base_percent`, plus a `percent` for each player: that of the highest band that their points had reached on the day before it began |
| `protection` | How many `entries` a returning player may make on a protected rank, and `within_days` of the absence's last day |
| `divisions` | The rank from which each division starts. It may be left out |

An event lists its `entrants` until it's played, and then its `finish` instead:
`[["Ana"], ["Ben", "Cleo"], ["Eli"]]` has Ben and Cleo tied for second, and Eli fourth. `protected`
lists those who enter on the rank that they had the day before their absence began.

## The library

Add it to a Stet project with `stet add THIS_FOLDER club/pinball`, under any scope in place of
`club`. [pinball.stet](pinball.stet) lists its types, and [src/circuit.stet](src/circuit.stet) has
the calls: `replay`, and then `standings`, `protected_ranks`, `value`, `payouts`, `entries`,
`defenses` and `chase`. They return records with exact fractions, and touch no files or clocks.
src/report.stet turns them into the tables above.

```stet
import time { Date }
import club/pinball { Circuit, History }

pub fn invited(file: [u8], date: Date) -> List<Text> {
  circuit = Circuit.replay(History.from_json(file))
  circuit.standings(date).filter(row => row.is_invited).map(row => row.player)
}
```

## What's proved, and what's only tested

These are proved for every history that the library accepts, of the records that its calls return.
The claims are in [src/circuit.stet](src/circuit.stet), and those that span several calls or two
histories are in [src/guarantees.stet](src/guarantees.stet).

- **The replay.** Each player has one result for each event that they finished, and no others. A
  total is the best that the allowed number of finished, faded results can add up to.
- **Values.** An event's value is the base plus its players' bands on its eve. It's the same in any
  two histories with the same rules and the same events that had ended before it began.
- **Ties.** A payout, times the number tied, is exactly the points for the tie's places at the
  event's value. No share's division leaves a remainder.
- **Extra results.** Nobody's points in the standings are lower on any date if events are added, or
  players are added below all those who finished one. That holds through the values of later events.
  The claim compares finishes as they're written, so it takes each tie's names in the same order.
- **Ranks and invitations.** The standings have everyone with points, once and best first. A rank is
  one more than the number of higher totals, and it's invited exactly if it's within `invitations`.
  Nobody is ranked below, or left uninvited in favor of, a player who has no more points.
- **Protected ranks.** A history's protected entries are accepted exactly if each, by its event's
  first day, comes in time after the player's latest absence, which had a rank to protect and isn't
  used too often. That rank is the player's on the day before the absence began. Those that are
  shown for a date are just the ones in force, with the right entries and days left.
- **Entry lists.** One has each of the event's players, by their rank on its eve or their protected
  rank if they use it and it's better. That rank alone decides the invitation, so only a player on a
  protected rank can come ahead of one with more points, and they cost nobody an invitation.
- **Targets.** The line is the lowest invited total in today's standings, or there's none if fewer
  players than `invitations` have points. If the event is then played by its listed players, with no
  other new results, a player who finishes untied reaches that line exactly if their target said so.

The proofs stop here:

- They're about calls that return. None says that a call can't panic.
- That reducing a fraction to lowest terms keeps its value is checked on every call. That the terms
  are then the lowest is only tested.
- Reading the file, and refusing one that contradicts itself or has senseless rules, are tested by
  examples. Of an accepted one, it's proved that no two events share a name and that nobody is twice
  in a finish. That a sound file is accepted, and an event found by its name, is only tested.
- Divisions, the points to defend, and the order of protected ranks and of entrants on one rank are
  only tested, against a slow model.
- The order of targets, the command line, rounding and all that's printed are tested by examples.

The model is compared with each call's answers on generated seasons of up to five players and seven
events. They vary the tables, base, bands, fading steps, divisions and limits, and have ties, events
of several days, unplayed events, absences and protected entries. A script runs each report on 2,400
events of 61 players, which takes under a second each.
