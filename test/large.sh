#!/bin/sh
# Runs every report of the built program on 20 years of a busy circuit: 2,400 events of 61 players.
set -eu

# Champ wins every event, and the other 60 places go to ties of three, drawn from 600 players.
awk 'BEGIN {
  printf "{\"rules\": {\"best_results\": 15, \"invitations\": 16,"
  printf " \"tables\": {\"open\": [100, 60, 40, 30, 20, 10, 5, 1]},"
  printf " \"fading\": [{\"after_days\": 365, \"percent\": 50}, {\"after_days\": 730, \"percent\": 0}],"
  printf " \"field\": {\"base_percent\": 39, \"bands\": [{\"from_points\": 0, \"percent\": 1}]},"
  printf " \"protection\": {\"entries\": 3, \"within_days\": 365}}, \"events\": [\n"
  for (event = 0; event < 2400; event++) {
    date = sprintf("%d-%02d-%02d", 2007 + int(event / 120), 1 + int(event / 10) % 12, 1 + event % 10)
    printf "{\"name\": \"E%d\", \"table\": \"open\",", event
    printf " \"first_day\": \"%s\", \"last_day\": \"%s\", \"finish\": [[\"Champ\"]", date, date
    for (place = 0; place < 60; place += 3) {
      first = event * 7 + place
      printf ", [\"P%d\", \"P%d\", \"P%d\"]", first % 600, (first + 1) % 600, (first + 2) % 600
    }
    print "]},"
  }
  printf "{\"name\": \"Finals\", \"table\": \"open\", \"first_day\": \"2027-02-01\","
  printf " \"last_day\": \"2027-02-01\", \"qualifying\": {\"cutoff\": \"2026-12-31\", \"seats\": 64}}"
  print "]}"
}' > circuit.json

# Runs the program, and checks that a line of its output matches the pattern.
expect_line() {
  pattern=$1
  shift
  "$PROGRAM" "$@" > out
  grep -qE -- "$pattern" out || { echo "$*: no line matches '$pattern'"; head out; exit 1; }
}

expect_line '^ +1 +Champ +1500.00 +- +yes$' standings circuit.json --on 2026-12-31
expect_line '^ +=2 +P0 +1% +43 1/3$' results circuit.json E0 --exact
expect_line '^ +1 +Champ +- +yes$' entries circuit.json E2399
expect_line '^ +1 +Champ +1500.00 +750.00 ' fading circuit.json --on 2026-12-31 --days 365
expect_line '^Champ +1500.00 +1500.00 +none$' target circuit.json E2399 --on 2026-12-01
expect_line '^ +1 +Champ +1500.00 +2400 +seat$' seats circuit.json Finals

# Once the finals have entrants, their entry list has the seats and any missing finish.
lost='{"name": "Lost", "table": "open", "first_day": "2027-01-05", "last_day": "2027-01-05",'
sed "s/^{\"name\": \"Finals\",/$lost \"entrants\": [\"P0\"]}, & \"entrants\": [\"Champ\", \"New\"],/" \
  circuit.json > entered.json
expect_line '^ +1 +Champ +- +seat$' entries entered.json Finals
expect_line '^2027-01-05 +Lost$' entries entered.json Finals

# Only Champ has finished 2,399 events before the last one, so the other 60 add nothing to it.
sed 's/"base_percent": 39,/& "newcomers": {"events": 2399, "percent": 0},/' circuit.json > new.json
expect_line ' worth 39% ' results new.json E2398
expect_line ' worth 40% ' results new.json E2399

# A report that can't be written isn't a success.
if [ -w /dev/full ]; then
  code=0
  "$PROGRAM" standings circuit.json --on 2026-12-31 > /dev/full 2> err || code=$?
  [ "$code" = 3 ] || { echo "expected exit code 3, but got $code: $(cat err)"; exit 1; }
fi
