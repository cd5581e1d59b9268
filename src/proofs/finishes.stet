// Why a ledger counts a player's finishes as the events do, so that extra results never make them
// fewer.
import ../history { Event, keeps_results }
import ../ledger { Ledger }

pub spec fn is_finish(event: Event, player: Str, since: Int?, day: Int) -> Bool {
  event.tie_of(player) is not none
    and event.last_day.day_number() <= day
    and (since is not some(first) or first <= event.last_day.day_number())
}

pub proof fn wins_by_events(ledger: Ledger, events: [Event], player: Str, since: Int?, day: Int) {
  claim events
      .flat_map(event => ledger.due(event, player))
      .filter(win => win.ended <= day)
      .count(win => since is not some(first) or first <= win.ended)
    == events.count(event => is_finish(event, player, since, day))

  if events.size > 0 {
    wins_by_events(ledger, events[..events.size - 1], player, since, day)
  }
}

pub proof fn finishes_are_no_fewer(
  a: Ledger,
  a_events: [Event],
  b: Ledger,
  b_events: [Event],
  player: Str,
  day: Int,
) {
  require a.is_replay_of(a_events), b.is_replay_of(b_events)
  require a_events.all_distinct(event => event.name), keeps_results(a_events, b_events, day)
  claim a.finished_by(player, day).size <= b.finished_by(player, day).size

  wins_by_events(a, a_events, player, none, day)
  wins_by_events(b, b_events, player, none, day)
  matches_are_no_fewer(a_events, b_events, player, day)
}

// No two of our events share a name, so each finish has a match of its own.
proof fn matches_are_no_fewer(ours: [Event], theirs: [Event], player: Str, day: Int) {
  require ours.all_distinct(event => event.name)
  require every was in ours {
    if is_finish(was, player, none, day) {
      theirs.any(now => now.name == was.name and is_finish(now, player, none, day))
    }
  }

  claim ours.count(event => is_finish(event, player, none, day))
    <= theirs.count(event => is_finish(event, player, none, day))
  decreases ours.size

  if ours.last() is some(last) {
    spec front = ours[..ours.size - 1]
    if is_finish(last, player, none, day)
        and theirs.find_where(now => now.name == last.name and is_finish(now, player, none, day))
          is some(at) {
      matches_are_no_fewer(front, theirs[..at] + theirs[at + 1..], player, day)
    } else {
      matches_are_no_fewer(front, theirs, player, day)
    }
  }
}
