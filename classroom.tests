import ./plan { Obstacle, Seat, Window }
import ./samples

// The message for the sample plan, once it's changed.
fn refusal(change: fn(edit Plan)) -> Text {
  var sample = samples.two_pupils()
  change(edit sample)
  _ = Classroom(sample) catch e { return "{e}" }
  "accepted"
}

test "pupils are seated by name, whatever its case" {
  var sample = samples.two_pupils()
  sample.pupils[0].seat = "b"
  sample.pupils[1].seat = "A "
  expect Classroom(sample).seating.seat_of == [1, 0]
}

test "each pupil needs a name and a seat of their own" {
  expect refusal(p => p.pupils.clear()) == "the plan has no pupils"
  expect refusal(p => p.pupils[1].name = "asha") == "two pupils are named asha"
  expect refusal(p => p.seats[1].name = "A") == "two seats are named A"
  expect refusal(p => p.pupils[1].seat = "A") == "Asha and Bikash are both in seat A"
  expect refusal(p => p.pupils[1].seat = "Z") == "Bikash is in seat Z, which isn't in the plan"
}

test "everything has to fit in the room" {
  expect refusal(p => p.seats[0].x = 15) == "accepted"
  expect refusal(p => p.seats[0].x = 14) == "seat A doesn't fit in the room"
  expect refusal(p => p.teacher.y = 586) == "the teacher doesn't fit in the room"
  expect refusal(p => p.pupils[0].eye_height = 1000) == "Asha doesn't fit in the room"
  expect refusal(p => p.board.on.top = 301) == "the board doesn't fit in the room"

  on = WallArea { wall: :left, from: 500, to: 601, bottom: 90, top: 200 }
  expect refusal(p => p.windows.push(Window { name: "W", on })) == "W doesn't fit in the room"

  pillar = Obstacle { name: "P", x: 800, y: 300, width: 30, depth: 30 }
  expect refusal(p => p.obstacles.push(pillar)) == "accepted"
  misfit = each(
    Obstacle { ..pillar, x: 801 },
    Obstacle { ..pillar, bottom: 300 },
    Obstacle { ..pillar, top: 301 },
  )
  expect refusal(p => p.obstacles.push(misfit)) == "P doesn't fit in the room"
}

test "two people can't be in one place" {
  expect refusal(p => p.seats[1].x = 230) == "accepted"
  expect refusal(p => p.seats[1].x = 229) == "seat A and seat B are too close for two people to fit"
  expect refusal(p => p.teacher.y = 400)
    == "the teacher and seat A are too close for two people to fit"
}

test "a seat has to be 15 cm from every wall" {
  (x, y) = (each(14, 15, 785, 786), each(14, 15, 585, 586))
  expected = if x is 15 | 785 and y is 15 | 585 {
    "accepted"
  } else {
    "seat C doesn't fit in the room"
  }

  expect refusal(p => p.seats.push(Seat { name: "C", x, y })) == expected
}

test "eyes are below the ceiling, and an obstacle's centre isn't past the back wall" {
  expect refusal(p => p.teacher.eye_height = 299) == "accepted"
  expect refusal(p => p.teacher.eye_height = 300) == "the teacher doesn't fit in the room"
  expect refusal(p => p.pupils[1].eye_height = 299) == "accepted"
  expect refusal(p => p.pupils[1].eye_height = 300) == "Bikash doesn't fit in the room"

  pillar = Obstacle { name: "P", x: 700, y: 600, width: 30, depth: 30 }
  expect refusal(p => p.obstacles.push(pillar)) == "accepted"
  expect refusal(p => p.obstacles.push(Obstacle { ..pillar, y: 601 }))
    == "P doesn't fit in the room"
}

test "a seat has to be 30 cm from any other, on every side" {
  (x, y) = (each(-30, -29, 29, 30), each(-30, -29, 29, 30))
  (other, other_x) = each(("A", 200), ("B", 400))
  too_close = "seat {other} and seat C are too close for two people to fit"
  expect refusal(p => p.seats.push(Seat { name: "C", x: other_x + x, y: 400 + y }))
    == if x.abs() == 30 or y.abs() == 30 { "accepted" } else { too_close }
}
