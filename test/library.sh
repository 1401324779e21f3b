#!/bin/sh
# Adds the library to a new project, as a user would, and calls it from there.
set -eu

library=$PWD
scratch=$(mktemp -d)
trap 'rm -rf "$scratch"' EXIT
cd "$scratch"

stet new caller tool empty
cd caller
stet add "$library" school/sightlines
cp "$library/examples/class-4.json" src/
cat > src/main.tests <<'END'
import school/sightlines
import school/sightlines/report
import school/sightlines/survey
import school/sightlines/swaps

const example: [u8] = embed "class-4.json"

test "a caller gets the grades, the obstructions, the swaps and the report" {
  classroom = sightlines.load(example)
  seats = survey.of(classroom)
  cut_off = seats.filter(seat => not seat.grades.sees_teacher)
  expect cut_off.map(seat => classroom.plan.seats[seat.seat].name) == ["A", "D", "F", "G"]
  expect seats[0].teacher.from_seat.problems == [:hidden(:hands, :obstacle(1))]
  expect swaps.suggest(classroom)[0].swap == swaps.Swap { first_seat: 0, second_seat: 3 }
  expect report.of_survey(classroom.plan, seats).contains("hands hidden by the table")
}
END
stet test src/main.tests
