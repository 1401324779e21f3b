#!/bin/sh
# Runs both commands on a class of 30, seated in a ring that fills the largest room allowed.
set -eu

scratch=$(mktemp -d)
trap 'rm -rf "$scratch"' EXIT
cd "$scratch"

awk 'BEGIN {
  print "{\"room\": {\"width\": 100000, \"depth\": 100000, \"height\": 100000},"
  print "\"limits\": {\"max_distance\": 100000, \"max_turn\": 180},"
  print "\"teacher\": {\"x\": 50000, \"y\": 50000, \"eye_height\": 99999},"
  area = "\"from\": 0, \"to\": 100000, \"bottom\": 99000, \"top\": 100000"
  print "\"board\": {\"shiny\": true, \"on\": {\"wall\": \"front\", " area "}},"
  print "\"windows\": [{\"name\": \"W\", \"on\": {\"wall\": \"back\", " area "}}],"
  for (i = 0; i < 30; i++) {
    comma = i ? "," : ""
    x = 50000 + 49985 * sin(i * 0.2094)
    y = 50000 + 49985 * cos(i * 0.2094)
    seats = seats sprintf("%s{\"name\": \"%d\", \"x\": %d, \"y\": %d}", comma, i, x, y)
    pupil = "%s{\"name\": \"P%d\", \"seat\": \"%d\", \"eye_height\": %d}"
    pupils = pupils sprintf(pupil, comma, i, i, 1 + i * 3448)
  }
  print "\"seats\": [" seats "], \"pupils\": [" pupils "]}"
}' > plan.json

code=0
"$PROGRAM" check plan.json > out || code=$?
[ "$code" = 1 ]

# Only seats 10 to 20 are within a kilometre of both ends of the board.
grep -q 'Pupils who pass: 11 of 30 for lessons, 30 for discussion' out
grep -q 'it reflects W' out

"$PROGRAM" swaps plan.json > out
grep -q 'Still failing: P0, P1, ' out
