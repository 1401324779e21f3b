import ./model
import ./plan { Limits, Obstacle, Plan, Room, Seat, Teacher, Wall, WallArea, Window }
import ./samples
import ./views { Problem }

test "each direction is reported on its own, from both seats" {
  var sample = samples.two_pupils()
  sample.pupils[0].max_turn = 60
  seats = of(Classroom(sample))
  strained = View { problems: [:too_much_turn(90, 60)] }
  clear = View { problems: [] }
  expect seats[0].classmates
    == [Sightline { other: :pupil(1), from_seat: strained, to_seat: clear }]
  expect seats[1].classmates
    == [Sightline { other: :pupil(0), from_seat: clear, to_seat: strained }]
  expect seats.map(seat => seat.fails_a_pupil()) == [true, false]
}

test "an empty seat is in nobody's way" {
  var sample = samples.two_pupils()
  sample.seats.push(Seat { name: "C", x: 200, y: 340 })
  expect of(Classroom(sample))[..2] == of(Classroom(samples.two_pupils()))
}

test "an empty seat is graded for someone as short as the shortest pupil" {
  var sample = samples.two_pupils()
  sample.seats.push(Seat { name: "C", x: 100, y: 400 })
  sample.obstacles = [Obstacle { name: "desk", x: 110, y: 360, width: 50, depth: 20, top: 95 }]
  expect of(Classroom(sample))[2].grades.sees_teacher

  sample.pupils[1].eye_height = 85
  empty = of(Classroom(sample))[2]
  expect empty.occupant == :newcomer and empty.classmates.size == 2
  expect empty.grades == Grades { sees_teacher: false, lessons: :poor, discussion: :poor }
  expect not empty.fails_a_pupil()
}

test "an empty seat is held to the class's limits, and not to any pupil's own" {
  var sample = samples.two_pupils()
  sample.seats.push(Seat { name: "C", x: 600, y: 400 })
  for edit pupil in sample.pupils {
    pupil.max_distance = 1000
    pupil.max_turn = 180
  }

  (max_distance, max_turn, expected) = each(
    (500, 53, View { problems: [] }),
    (499, 53, View { problems: [:too_far(500, 499)] }),
    (500, 52, View { problems: [:too_much_turn(53, 52)] }),
  )
  sample.limits = Limits { max_distance, max_turn, classmates_percent: 0 }
  empty = of(Classroom(sample))[2]
  expect empty.teacher.from_seat == expected
  expect empty.grades.discussion.passes == expected.is_clear()
}

// The same room, drawn a quarter turn clockwise.
fn turned(sample: Plan) -> Plan {
  depth = sample.room.depth
  var drawn = sample
  drawn.room = Room { ..sample.room, width: depth, depth: sample.room.width }
  drawn.teacher = Teacher { ..sample.teacher, x: depth - sample.teacher.y, y: sample.teacher.x }
  drawn.board.on = turned_area(sample.board.on, depth)
  for edit window in drawn.windows { window.on = turned_area(window.on, depth) }
  drawn.seats = sample.seats.map(seat => {
    Seat { ..seat, x: depth - seat.y, y: seat.x, facing: (seat.facing + 90) % 360 }
  })

  drawn.obstacles = sample.obstacles.map(thing => {
    Obstacle { ..thing, x: depth - thing.y, y: thing.x, width: thing.depth, depth: thing.width }
  })

  drawn
}

fn turned_area(area: WallArea, depth: Int) -> WallArea {
  match area.wall {
    :front => WallArea { ..area, wall: :right }
    :back => WallArea { ..area, wall: :left }
    :right => WallArea { ..area, wall: :back, from: depth - area.to, to: depth - area.from }
    :left => WallArea { ..area, wall: :front, from: depth - area.to, to: depth - area.from }
  }
}

test "it doesn't matter which wall is called the front" (seed: u32) {
  var sample = samples.scattered(seed)
  expected = of(Classroom(sample))
  for _ in 0..3 {
    sample = turned(sample)
    expect of(Classroom(sample)) == expected
  }
}

fn expect_problems(view: View, expected: Set<Problem>) {
  expect Set.of(view.problems) == expected
  expect view.problems.size == expected.size
}

fn expect_model_views(sample: Plan) {
  seats = of(Classroom(sample))
  expect seats.size == sample.seats.size
  for at, seat in seats {
    occupant = model.occupant(sample, sample.seats[at])
    expect seat.seat == at and seat.occupant == occupant.who
    expect_problems(seat.board, model.board_problems(sample, occupant))

    others = model.people(sample).filter(other => other.who != occupant.who)
    lines = seat.classmates + [seat.teacher]
    expect lines.size == others.size
    for other in others {
      line = lines.first_where(line => line.other == other.who) else panic("no sightline")
      expect_problems(line.from_seat, model.signer_problems(sample, occupant, other))
      expect_problems(line.to_seat, model.signer_problems(sample, other, occupant))
    }
  }
}

test "in a likely room, each view has just the problems that the model finds" (seed: u32) {
  set_time_limit(120s)
  expect_model_views(samples.scattered(seed))
}

test "in an odd room, each view has just the problems that the model finds" (seed: u32) {
  set_time_limit(120s)
  expect_model_views(samples.jumbled(seed))
}

// With this many edges, some window nearly always ends just where a view does.
test "with narrow windows all round, just those that the model finds glare" (seed: u32) {
  set_time_limit(120s)
  var sample = samples.jumbled(seed)
  sample.seats.truncate(1)
  sample.pupils.retain(pupil => pupil.seat == "0")
  for wall in Wall.all {
    for from in 0..sample.room.length_of(wall) by 10 {
      on = WallArea { wall, from, to: from + 5, bottom: 50, top: 150 }
      sample.windows.push(Window { name: "slit", on })
    }
  }

  expect_model_views(sample)
}

test "the room in which a body of no height once hid a view" {
  expect_model_views(samples.jumbled(101))
}

test "a room in which a pupil's shoulders are exactly at the floor" {
  expect_model_views(samples.jumbled(194701857))
}
