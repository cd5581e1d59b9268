import ./samples { rules_json, sample_rules }

test "a result fades on the very day of each step" {
  rules = sample_rules()
  expect [0, 99, 100, 199, 200, 9999].map(age => Int(rules.percent_kept(age)))
    == [100, 100, 50, 50, 0, 0]
  expect Rules { ..rules, fading: [] }.percent_kept(9999) == 100
}

test "a rank decides the invitation and the division" {
  rules = sample_rules()
  expect rules.is_invited(2) and not rules.is_invited(3) and not rules.is_invited(none)
  expect rules.division(2) == "A" and rules.division(3) == "B" and rules.division(none) == "B"
  expect Rules { ..rules, divisions: [] }.division(1) is none
}

test "the divisions may be left out" {
  (others, _) = rules_json.cut_text(",\n  \"divisions\"")
  expect json.decode_strict<Rules>(others + "}") == Rules { ..sample_rules(), divisions: [] }
}

// Tests that the sample rules are refused for this reason, once `from` is replaced with `to`.
fn expect_refusal(from: Str, to: Str, reason: Str) {
  _ = json.decode_strict<Rules>(rules_json.replace(from, to)) catch e {
    expect "{e}".contains(reason)
    return
  }

  panic("the rules were accepted with {to}")
}

fn newcomers_refused_at(fields: Str) -> Text {
  source = `{"base_percent": 50, "bands": [], "newcomers": {` + fields + "}}"
  _ = json.decode_strict<FieldRules>(source) catch e { return e.path }
  "nowhere"
}

test newcomers_refused_at {
  `"events": 1, "percent": 0`            => "nowhere"
  `"events": 0, "percent": 1`            => "newcomers.events"
  `"events": 1.5, "percent": 1`          => "newcomers.events"
  `"percent": 1`                         => "newcomers.events"
  `"events": 2, "percent": -1`           => "newcomers.percent"
  `"events": 2, "percent": 0.5`          => "newcomers.percent"
  `"events": 2`                          => "newcomers.percent"
  `"events": 2, "percent": 1, "days": 9` => "newcomers.days"
}

test "rules that make no sense are refused" {
  expect_refusal("5.5", "10.01", "can't pay a worse place more")
  expect_refusal("5.5", "-1", "must be at least 0")
  expect_refusal("5.5", "5.555", "at most 2 digits after the point")
  expect_refusal(`"after_days": 200`, `"after_days": 100`, "has to come later")
  expect_refusal(`"percent": 0`, `"percent": 60`, "keep less than the one before")
  expect_refusal(`"percent": 50`, `"percent": 101`, "must be 0 to 100")
  expect_refusal(`"percent": 25`, `"percent": 9`, "add no less than the one before")
  expect_refusal(`"from_rank": 1`, `"from_rank": 2`, "has to start from rank 1")
  expect_refusal(`"from_rank": 3`, `"from_rank": 1`, "has to start below the one before")
  expect_refusal(`"best_results": 2`, `"best_results": 0`, "must be at least 1")
  expect_refusal(`"name": "B"`, `"name": " "`, "can't be blank")
  expect_refusal("weekly", "open", "appears twice")
  expect_refusal("divisions", "divisons", "divisons isn't allowed here")
}
