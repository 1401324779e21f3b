// A plan that has been checked, with its pupils seated.

pub module

import unicode
import ./plan { Plan, Room, Seat, WallArea }
import ./seating { Seating }

// Everyone takes up a square of floor this wide.
pub const body_width = 30

// `seating` says where the pupils are now. The plan keeps the seats that they started in.
pub type Classroom { pub readonly plan: Frozen<Plan>, pub readonly seating: Seating }
  claim @seating.seat_of.size == @plan.pupils.size and @seating.seat_count == @plan.seats.size
  claim has_room_for_everyone(@plan)

pub type PlanError =
  | no_pupils
  | repeated_name(kind: Text, name: Text)
  | outside_room(Text)
  | too_close(Text, Text)
  | no_such_seat(pupil: Text, seat: Text)
  | shared_seat(seat: Text, first: Text, second: Text)

pub PlanError is Shown {
  fn text(self) -> Text {
    match self {
      :no_pupils => "the plan has no pupils"
      :repeated_name(kind, name) => "two {kind} are named {name}"
      :outside_room(what) => "{what} doesn't fit in the room"
      :too_close(first, second) => "{first} and {second} are too close for two people to fit"
      :no_such_seat(pupil, seat) => "{pupil} is in seat {seat}, which isn't in the plan"
      :shared_seat(seat, first, second) => "{first} and {second} are both in seat {seat}"
    }
  }
}

pub fn Classroom.new(take plan: Plan) -> Classroom fails PlanError {
  // What's judged is the whole plan, with each pupil in the seat that it names.
  claim if succeeds { result.plan == plan and is_as_planned(result.seating, plan) }

  if plan.pupils.is_empty() { fail :no_pupils }
  check_names("seats", plan.seats.map(seat => seat.name))
  check_names("pupils", plan.pupils.map(pupil => pupil.name))
  check_fit(plan)
  check_spacing(plan)
  seating = seat_pupils(plan)
  Classroom { plan: Frozen.of(plan), seating }
}

spec fn is_as_planned(seating: Seating, plan: Plan) -> Bool {
  seating.seat_count == plan.seats.size
    and seating.seat_of.size == plan.pupils.size
    and every pupil, seat in seating.seat_of {
      unicode.name_key(plan.seats[seat].name) == unicode.name_key(plan.pupils[pupil].seat)
    }
}

// No seat is on top of the teacher or of another seat.
spec fn has_room_for_everyone(plan: Plan) -> Bool {
  every at, seat in plan.seats {
    is_apart(seat, plan.teacher.x, plan.teacher.y)
      and every other in plan.seats[..at] { is_apart(seat, other.x, other.y) }
  }
}

spec fn is_apart(seat: Seat, x: Int, y: Int) -> Bool {
  max((seat.x - x).abs(), (seat.y - y).abs()) >= 30
}

// The classroom after whoever is in two seats has changed places. Either seat may be empty.
pub fn Classroom.swapped(self, a: Size, b: Size) -> Classroom {
  require a < @plan.seats.size, b < @plan.seats.size

  claim result.plan == @plan and result.seating == @seating.swapped(a, b)

  Classroom { plan: @plan, seating: @seating.swapped(a, b) }
}

fn check_names(kind: Str, names: [Text]) fails PlanError {
  var seen = Set<Text>()
  for name in names {
    if not seen.add(unicode.name_key(name)) { fail :repeated_name(kind, name) }
  }
}

fn check_fit(plan: Plan) fails PlanError {
  room = plan.room
  teacher = plan.teacher
  if not fits_body(room, teacher.x, teacher.y) or teacher.eye_height >= room.height {
    fail :outside_room("the teacher")
  }

  if not fits_on_wall(room, plan.board.on) { fail :outside_room("the board") }
  for window in plan.windows {
    if not fits_on_wall(room, window.on) { fail :outside_room(window.name) }
  }

  // Only an obstacle's centre has to be inside, since a pillar may be partly built into a wall.
  for obstacle in plan.obstacles {
    fits_upright = obstacle.bottom < (obstacle.top else room.height) <= room.height
    if obstacle.x > room.width or obstacle.y > room.depth or not fits_upright {
      fail :outside_room(obstacle.name)
    }
  }

  for seat in plan.seats {
    if not fits_body(room, seat.x, seat.y) { fail :outside_room("seat {seat.name}") }
  }

  for pupil in plan.pupils {
    if pupil.eye_height >= room.height { fail :outside_room(pupil.name) }
  }
}

fn fits_body(room: Room, x: Int, y: Int) -> Bool {
  half = body_width / 2
  half <= x <= room.width - half and half <= y <= room.depth - half
}

fn fits_on_wall(room: Room, area: WallArea) -> Bool {
  area.to <= room.length_of(area.wall) and area.top <= room.height
}

fn check_spacing(plan: Plan) fails PlanError {
  for at, seat in plan.seats {
    if bodies_overlap(seat.x - plan.teacher.x, seat.y - plan.teacher.y) {
      fail :too_close("the teacher", "seat {seat.name}")
    }

    for earlier in plan.seats[..at] {
      if bodies_overlap(seat.x - earlier.x, seat.y - earlier.y) {
        fail :too_close("seat {earlier.name}", "seat {seat.name}")
      }
    }
  }
}

fn bodies_overlap(x_apart: Int, y_apart: Int) -> Bool {
  x_apart.abs() < body_width and y_apart.abs() < body_width
}

fn seat_pupils(plan: Plan) -> Seating fails PlanError {
  seat_names = plan.seats.map(seat => unicode.name_key(seat.name))
  var seating = Seating(plan.seats.size)
  for pupil in plan.pupils {
    seat =
      seat_names.find(unicode.name_key(pupil.seat)) else fail :no_such_seat(pupil.name, pupil.seat)
    if seating.pupil_in(seat) is some(other) {
      fail :shared_seat(pupil.seat, plan.pupils[other].name, pupil.name)
    }

    seating.add(seat)
  }

  seating
}
