// Tests of generated seasons that have a championship: against the slow model, and against the
// rules in NOTES.md.
import ./circuit { Circuit }
import ./history { Event, History, Qualifying }
import ./model
import ./names { Name }
import ./protection
import ./samples { day, day_of, edit_qualifying, finals, finals_in, played, sample_history }
import ./seats { Seating, Status }
import ./sketches { Championship, Season, Turnout, as_planned, last_day }

fn History.seating(self) -> Seating { Circuit.replay(self).seats("Finals") }

test "the seats match the model" (season: Season, championship: Championship) {
  history = season.with_finals(championship)
  expect history.seating() == model.seating(history, finals_in(history))
}

test "a championship is refused just if the model refuses a protected entry" (
  season: Season,
  championship: Championship,
) {
  history = championship.added_to(season.history())
  if model.first_refused(history) is none {
    expect Circuit.replay(history) succeeds
  } else {
    expect Circuit.replay(history) fails protection.Refused { .. }
  }
}

test "a championship books entries and may go uncounted, but changes no standings" (
  season: Season,
  championship: Championship,
) {
  history = season.with_finals(championship)
  circuit = Circuit.replay(history)
  without = Circuit.replay(season.history())
  for on in 0..=last_day {
    expect circuit.standings(day(on)) == without.standings(day(on))
    expect circuit.protected_ranks(day(on)) == model.protected_ranks(history, on)
    expect circuit.not_counted(day(on)) == model.not_counted(history, on)
  }
}

fn Seating.playing_off(self) -> Size { @candidates.count(row => row.status == :playoff) }

// A lower number is better.
fn prospects(status: Status) -> Int {
  match status {
    :seat => -1
    :playoff => 0
    :alternate(number) => number
    :ineligible(_) => 99
  }
}

fn expect_declines_hurt_nobody(history: History) {
  before = history.seating()
  for decliner in before.candidates {
    var changed = copy history
    edit_qualifying(
      edit changed,
      qualifying => qualifying.declined.push_unique(Name(decliner.player)),
    )
    after = changed.seating()
    expect after.candidates.map(row => row.player) == before.candidates.map(row => row.player)
    for at, was in before.candidates {
      now = after.candidates[at]
      expect was == decliner or prospects(now.status) <= prospects(was.status)
      if was.status == :playoff and now.status == :playoff {
        expect after.to_play_off >= before.to_play_off
        expect after.playing_off() <= before.playing_off()
      }
    }
  }
}

test "one player's decline leaves nobody else worse off" (
  season: Season,
  championship: Championship,
) {
  expect_declines_hurt_nobody(season.with_finals(championship))
}

// A quick run may draw no playoff that outlasts a decline.
test "a decline leaves those in a playoff no worse off" {
  event = finals(20, Qualifying { cutoff: day(9), seats: 2 })
  expect_declines_hurt_nobody(sample_history([played("Cup", 0, "Ann Bo=Cy=Di"), event]))
}

test "results from after the cutoff don't change the list" (
  season: Season,
  championship: Championship,
) {
  history = season.with_finals(championship)
  seating = history.seating()
  events = history.events.map(event => {
    if event.last_day <= seating.cutoff or event.name == "Finals" { return event }
    Event { ..as_planned(event), protected: [] }
  })

  expect History { ..history, events }.seating() == seating
}

test "recording the entrants or the finish changes neither the list nor who spends an entry" (
  season: Season,
  championship: Championship,
  turnout: Turnout,
) {
  unentered = season.with_finals(championship)
  history = turnout.recorded_in(unentered) else return
  event = finals_in(history)
  before = Circuit.replay(unentered)
  after = Circuit.replay(history)

  expect after.seats("Finals") == before.seats("Finals")
  for on in 0..=day_of(event.last_day) {
    expect after.protected_ranks(day(on)) == before.protected_ranks(day(on))
  }

  // Only those who are entered count toward its value, or have a row.
  expect after.value("Finals").to_u64() == u64(model.value(history, event))
  expect after.payouts("Finals") == model.payouts(history, event)
  expect after.entries("Finals") == model.entries(history, event)
  expect after.chase("Finals", day(-1)).targets.map(row => row.player).sorted()
    == event.players().map(player => Text(player)).sorted()
}
