import ./plan { Obstacle, Seat }
import ./samples

test "each direction is reported on its own, from both seats" {
  var sample = samples.two_pupils()
  sample.pupils[0].max_turn = 60
  seats = of(Classroom(sample))
  strained = View { problems: [:too_much_turn(90, 60)] }
  clear = View { problems: [] }
  expect seats[0].classmates
    == [Sightline { other: :pupil(1), from_seat: strained, to_seat: clear }]
  expect seats[1].classmates
    == [Sightline { other: :pupil(0), from_seat: clear, to_seat: strained }]
  expect seats.map(seat => seat.fails_a_pupil()) == [true, false]
}

test "an empty seat is in nobody's way" {
  var sample = samples.two_pupils()
  sample.seats.push(Seat { name: "C", x: 200, y: 340 })
  expect of(Classroom(sample))[..2] == of(Classroom(samples.two_pupils()))
}

test "an empty seat is graded for someone as short as the shortest pupil" {
  var sample = samples.two_pupils()
  sample.seats.push(Seat { name: "C", x: 100, y: 400 })
  sample.obstacles = [Obstacle { name: "desk", x: 110, y: 360, width: 50, depth: 20, top: 95 }]
  expect of(Classroom(sample))[2].grades.sees_teacher

  sample.pupils[1].eye_height = 85
  empty = of(Classroom(sample))[2]
  expect empty.occupant == :newcomer and empty.classmates.size == 2
  expect empty.grades == Grades { sees_teacher: false, lessons: :poor, discussion: :poor }
  expect not empty.fails_a_pupil()
}
