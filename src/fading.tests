import ./circuit { Circuit }
import ./history { Event, History }
import ./rules { FadeStep, Rules }
import ./samples { day, played, sample_history, sample_rules }

fn summary(history: History, today: Int, last_day: Int) -> List<Text> {
  Circuit.replay(history).defenses(day(today), day(last_day)).map(row => {
    drops = row.fades.map(fade => {
      "{fade.event} {fade.before} to {fade.after} on {time.days_between(day(0), fade.date)} leaves {fade.total}"
    })

    "{row.player} defends {row.to_defend} of {row.points}: {drops.join(", ")}"
  })
}

test "the window begins tomorrow, and includes its last day" {
  history = sample_history([played("Cup", 0, "Ann")])
  expect summary(history, 0, 99).is_empty()
  expect summary(history, 99, 100) == ["Ann defends 50 of 100: Cup 100 to 50 on 100 leaves 50"]
  expect summary(history, 100, each(100, 199)).is_empty()
  expect summary(history, 0, 200)
    == ["Ann defends 100 of 100: Cup 100 to 50 on 100 leaves 50, Cup 50 to 0 on 200 leaves 0"]
}

test "a result in reserve softens the fall" {
  history =
    sample_history([played("A", 0, "Ann"), played("B", 50, "Bo Ann"), played("C", 50, "Cy Ann")])
  expect summary(history, 90, 120) == ["Ann defends 25 of 175: A 100 to 50 on 100 leaves 150"]
}

test "there's nothing to defend in a result that doesn't count" {
  history =
    sample_history([played("A", 0, "Bo=Cy=Di Ann"), played("B", 50, "Ann"), played("C", 50, "Ann")])
  expect not summary(history, 90, 120).any(line => line.starts_with("Ann"))
}

test "results that come after today don't hide what there was to defend" {
  history = sample_history([played("Cup", 0, "Ann"), played("Later", 95, "Ann")])
  expect summary(history, 90, 120) == ["Ann defends 50 of 100: Cup 100 to 50 on 100 leaves 50"]
}

test "a step may lie beyond the calendar" {
  fading: List<FadeStep> = [FadeStep { after_days: Int.max_value(), percent: 0 }]
  history = History { rules: Rules { ..sample_rules(), fading }, events: [played("Cup", 0, "Ann")] }
  expect summary(history, 0, 2_000_000).is_empty()
}

test "a result that won nothing isn't listed as fading" {
  history = sample_history([played("Cup", 0, "Ann"), played("Flop", 0, "Bo Cy Di Ed Ann")])
  expect summary(history, 90, 120).has("Ann defends 50 of 100: Cup 100 to 50 on 100 leaves 50")
}
