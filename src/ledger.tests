import ./samples { day, lasting_through, played, sample_history, upcoming }

fn ledger_of(events: [Event]) -> Ledger {
  history = sample_history(events.sorted_by(event => event.first_day))
  history.check()
  Ledger.replay(history.rules, history.events)
}

fn Ledger.shown(self, player: Str, on: Int) -> Text {
  "{@scale.points(@total(player, day(on).day_number()))}"
}

test "a result counts from its event's last day, and then fades" {
  ledger = ledger_of([lasting_through(2, played("Cup", 0, "Ann=Bo=Cy"))])
  expect [1, 2, 101, 102, 201, 202].map(on => ledger.shown("Ann", on))
    == ["0", "66 2/3", "66 2/3", "33 1/3", "33 1/3", "0"]
  expect ledger.shown("Nobody", 2) == "0"
}

test "the best results are chosen after fading" {
  ledger = ledger_of([played("A", 0, "Ann"), played("B", 50, "Bo Ann"), played("C", 50, "Cy Ann")])
  expect ledger.shown("Ann", 99) == "175"   // 100 and one of the two 75s
  expect ledger.shown("Ann", 100) == "150"  // both 75s
}

test "each player adds their band to an event's value" {
  ledger = ledger_of([played("Cup", 0, "Ann Bo Cy")])
  expect ledger.event_value(upcoming("Next", 1, "Ann Bo Cy Di")) == nat(135)
  expect ledger.event_value(upcoming("Next", 1, "Bo")) == nat(110)

  // The fading on an event's first day comes too late to matter.
  expect ledger.event_value(upcoming("Next", 100, "Ann Bo")) == nat(135)
  expect ledger.event_value(upcoming("Next", 101, "Ann Bo")) == nat(110)
}

test "an event that ends on another's first day doesn't add to its value" {
  ledger = ledger_of([lasting_through(2, played("Cup", 0, "Ann"))])
  expect ledger.event_value(upcoming("Next", each(0, 1, 2), "Ann")) == nat(100)
  expect ledger.event_value(upcoming("Next", 3, "Ann")) == nat(125)
}
