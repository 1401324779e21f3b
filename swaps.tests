import ./plan { Obstacle, Plan, Pupil, Seat }
import ./samples
import ./survey

fn suggested(sample: Plan) -> List<(Int, Int)> {
  suggest(Classroom(sample)).map(step => (step.swap.first_seat, step.swap.second_seat))
}

// Asha can't see over the desk in front of her, and a taller pupil could.
fn behind_a_desk() -> Plan {
  var sample = samples.two_pupils()
  sample.obstacles = [Obstacle { name: "desk", x: 200, y: 250, width: 40, depth: 20, top: 105 }]
  sample
}

test "a class that sees everything is left alone" { expect suggested(samples.two_pupils()) == [] }

test "a short pupil changes places with one who can see over the obstacle" {
  var sample = behind_a_desk()
  sample.pupils[1].eye_height = 120
  expect suggested(sample) == [(0, 1)]
}

test "a bad seat isn't passed on to someone else" { expect suggested(behind_a_desk()) == [] }

test "a pupil who fails for both still keeps their sight of the teacher" {
  var sample = behind_a_desk()
  sample.pupils[1].max_distance = 400
  sample.pupils[1].max_turn = 40
  expect Graded(Classroom(sample)).grades[1]
    == Grades { sees_teacher: true, lessons: :poor, discussion: :poor }
  expect Graded(Classroom(sample).swapped(0, 1)).grades[0].lessons.passes
  expect suggested(sample) == []
}

test "a pupil moves to an empty seat, unless that blocks someone who stays put" {
  var sample = samples.two_pupils()
  sample.limits.max_turn = 180
  sample.obstacles = [Obstacle { name: "pillar", x: 200, y: 300, width: 20, depth: 20 }]
  sample.seats.push(Seat { name: "C", x: 320, y: 280 })
  sample.pupils[0].eye_height = 85
  expect suggested(sample) == [(0, 2)]

  // A taller Asha would gain two passes there, but cost Bikash the only one that he now has.
  sample.pupils[0].eye_height = 120
  sample.pupils[1].max_distance = 400
  expect not suggested(sample).has((0, 2))
}

// The model swaps the seats' names in the plan, as a teacher would, and surveys it from the start.
fn with_swap(sample: Plan, a: Int, b: Int) -> Plan {
  var edited = sample
  for edit pupil in edited.pupils {
    if pupil.seat == sample.seats[a].name {
      pupil.seat = sample.seats[b].name
    } else if pupil.seat == sample.seats[b].name {
      pupil.seat = sample.seats[a].name
    }
  }

  edited
}

// What each pupil has, such as "2 passes lessons", worked out from the views and not the grades.
fn standing(sample: Plan) -> List<Text> {
  var facts = List<Text>()
  for seat in survey.of(Classroom(sample)) {
    :pupil(pupil) = seat.occupant else continue
    if not seat.teacher.from_seat.is_clear() { continue }
    facts.push("{pupil} sees the teacher")

    is_seen = seat.teacher.to_seat.is_clear()
    if seat.board.is_clear() { facts.push("{pupil} passes lessons") }
    if seat.board.is_clear() and is_seen { facts.push("{pupil} has good lessons") }

    seen = seat.classmates.count(line => line.from_seat.is_clear())
    if seen * 100 >= seat.classmates.size * sample.limits.classmates_percent {
      facts.push("{pupil} passes discussion")
    }

    is_mutual = seat.classmates.all(line => line.from_seat.is_clear() and line.to_seat.is_clear())
    if is_seen and is_mutual { facts.push("{pupil} has good discussion") }
  }

  facts
}

fn tally(facts: [Text]) -> List<Int> {
  ["sees", "passes", "good"].map(word => facts.count(fact => fact.contains(word)))
}

fn model_suggestions(sample: Plan) -> List<(Int, Int)> {
  had = standing(sample)
  var best: (Int, Int)? = none, best_tally = tally(had)
  for a in 0..sample.seats.size {
    for b in a + 1..sample.seats.size {
      has = standing(with_swap(sample, a, b))
      if had.all(fact => fact.contains("good") or has.has(fact)) and tally(has) > best_tally {
        best = (a, b)
        best_tally = tally(has)
      }
    }
  }

  seats = best else return []
  var steps = model_suggestions(with_swap(sample, seats.0, seats.1))
  steps.insert(0, seats)
  steps
}

test "the suggestions are those of a model that tries every swap" (seed: u32) {
  set_time_limit(120s)
  sample = samples.scattered(seed)
  expect suggested(sample) == model_suggestions(sample)
}
