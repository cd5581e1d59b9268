# Pinball Circuit Rankings

A library that replays a circuit's tournaments into fading ranking points, and `pinrank`, a small
command that drives it. It values each event by its field at the time, keeps each player's best
results, and shows what they have to defend. `stet build` builds the command as tmp/main.

    tmp/main standings example/circuit.json --on 2027-01-09
    tmp/main results example/circuit.json "Harvest Flip" --exact
    tmp/main entries example/circuit.json "Frostbite 2027"
    tmp/main fading example/circuit.json --on 2027-01-09 --days 30
    tmp/main target example/circuit.json "Frostbite 2027" --on 2027-01-09

The last one prints the finish that each entrant needs:

    Frostbite 2027, 2027-01-30: worth 92% of the major table
    Invitation line on 2027-01-09: 157.10 points
    Player  Without it  With a win  Finish needed
    Ana         164.80      334.00  none
    Finn        120.68      291.90  top 4
    Ben         120.25      283.55  top 4
    Cleo        114.17      277.47  top 4
    Hana        106.94      278.17  top 4
    Dara         61.45      245.45  top 2
    Gus          59.48      235.28  top 2
    Ivo           0.00      184.00  win

`--on` is today unless you give it, and `--days` is 90. Points are only rounded when they're
printed, and `--exact` prints them as fractions. The exit code is 1 for a mistake in the file or an
event that's unknown or over, 2 for a bad command line or a file that can't be read, and 3 if the
output was lost.

## The file

Start from [example/circuit.json](example/circuit.json). It has `rules`, `events` and `absences`.

| Rule | What it says |
|-|-|
| `best_results` | How many of a player's results count, chosen after fading |
| `invitations` | The worst rank that's invited |
| `tables` | The points for each place, with up to two decimals. Later places get none |
| `fading` | The percent that a result keeps, from so many days after its event's last day |
| `field` | An event pays its table times `base_percent`, plus a `percent` for each player: that of the highest band that their points had reached on the day before it began |
| `protection` | How many `entries` a returning player may make on a protected rank, and `within_days` of the absence's last day |
| `divisions` | The rank from which each division starts. It may be left out |

An event lists its `entrants` until it's played, and then its `finish` instead:
`[["Ana"], ["Ben", "Cleo"], ["Eli"]]` has Ben and Cleo tied for second, and Eli fourth. `protected`
lists those who enter on the rank that they had the day before their absence began.

## The library

[src/circuit.stet](src/circuit.stet) has all the calls: `replay`, and then `standings`,
`protected_ranks`, `value`, `payouts`, `entries`, `defenses` and `chase`. They return records with
exact fractions, and touch no files or clocks. src/report.stet turns them into the tables above.

```stet
import time { Date }
import ./circuit { Circuit }
import ./history { History }

pub fn invited(file: [u8], date: Date) -> List<Text> {
  circuit = Circuit.replay(History.from_json(file))
  circuit.standings(date).filter(row => row.is_invited).map(row => row.player)
}
```

## What's proved, and what's only tested

Proved, for every input:

- An event's value is the base plus its players' bands, and no recorded result affects it unless
  that result's event ended before this one began.
- A tie's share, times the number tied, is exactly the points for its places at the event's value.
  That the share's division leaves no remainder is checked on every call, and so is each reduction
  of a fraction to lowest terms.
- A total is the best that the allowed number of finished, faded results can add up to. One more
  result, with the player's others unchanged, never lowers it.
- A rank is one more than the number of higher totals, so equal totals share one.
- One absence's protected rank is accepted exactly when the player had a rank, is back, is in time
  and has an entry left. Finding that absence, and the rank it protects, is only tested.
- Given a player's results, each place's points and the line, the places that are said to reach the
  line are exactly those that do. Working out those three is only tested.

Only tested, on generated seasons and mostly against a slow model: the replay that joins these
parts and hands out each tie's shares; that an extra last place lowers nobody's total, even through
the values of later events; invitations; the points to defend; and targets, by playing the event
out. Examples test the checks on the file, divisions, entry lists and all that's printed. A script
runs each report on 2,400 events of 61 players, in under a second each.
