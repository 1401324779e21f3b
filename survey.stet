// Every seat's grades, with the views that explain them.

pub module

import ./classroom { Classroom }
import ./grades { Grades }
import ./scene { Person, Scene, Who }
import ./views { View }

// The two views between a seat and someone else.
pub data Sightline { other: Who, from_seat: View, to_seat: View }

pub data SeatSurvey {
  seat: Size,
  occupant: Who,
  grades: Grades,
  board: View,
  teacher: Sightline,
  classmates: List<Sightline>,
}

// Surveys each seat, in the plan's order. An empty seat is judged for a newcomer, who counts for
// nothing in the other seats' surveys.
pub fn of(classroom: Classroom) -> List<SeatSurvey> {
  claim result.size == classroom.plan.seats.size

  // A seat that can't see the teacher's signing never passes, however good its other views.
  claim every seat in result {
    if seat.grades.lessons.passes or seat.grades.discussion.passes {
      seat.teacher.other is :teacher and seat.teacher.from_seat.is_clear()
    }
  }

  claim every seat in result {
    seat.grades.lessons.passes == (seat.teacher.from_seat.is_clear() and seat.board.is_clear())
  }

  claim every at, seat in result {
    seat.seat == at and seat.is_for(Scene(classroom), occupant_of(classroom, Scene(classroom), at))
  }

  // Each pupil is at their own seat, with the grades by which swaps are judged.
  claim every pupil, seat in classroom.seating.seat_of { result[seat].occupant == :pupil(pupil) }
  claim if grades.of_class(classroom) returns class {
    every pupil, seat in classroom.seating.seat_of { result[seat].grades == class[pupil] }
  }

  claim every at, seat in result {
    if not classroom.seating.seat_of.has(at) { seat.occupant is :newcomer }
  }

  scene = Scene(classroom)
  seats = List.filled_by(classroom.plan.seats.size, seat => {
    of_seat(scene, seat, occupant_of(classroom, scene, seat))
  })

  prove every pupil, seat in classroom.seating.seat_of {
    seats[seat].grades == grades.of(scene, scene.pupils[pupil])
  } by {
    prove classroom.seating.seat_of.find(seat) == pupil
    prove occupant_of(classroom, scene, seat) == scene.pupils[pupil]
  }

  seats
}

// The grades and the views are this person's, with a sightline to everyone else.
spec fn SeatSurvey.is_for(self, scene: Scene, occupant: Person) -> Bool {
  others = scene.pupils.filter(pupil => pupil.who != occupant.who)
  @occupant == occupant.who
    and @grades == grades.of(scene, occupant)
    and @board == views.of_board(scene, occupant)
    and @teacher.joins(scene, occupant, scene.teacher)
    and @classmates.size == others.size
    and every at, other in others { @classmates[at].joins(scene, occupant, other) }
}

// Each of the two views is made in its own direction.
spec fn Sightline.joins(self, scene: Scene, occupant: Person, other: Person) -> Bool {
  opaque
  @other == other.who
    and occupant.spot != other.spot
    and @from_seat == views.of_signer(scene, viewer: occupant, signer: other)
    and @to_seat == views.of_signer(scene, viewer: other, signer: occupant)
}

fn occupant_of(classroom: Classroom, scene: Scene, seat: Size) -> Person {
  require seat < classroom.plan.seats.size
  proved require scene.shows(classroom)

  claim result.is_in(classroom.plan.seats[seat])
  claim match classroom.seating.seat_of.find(seat) {
    some(pupil) => result == scene.pupils[pupil] and result.is_pupil_of(classroom.plan, pupil)
    none => result.is_newcomer_to(classroom.plan)
  }

  pupil = classroom.seating.pupil_in(seat) else return scene.newcomer(classroom.plan.seats[seat])
  scene.pupils[pupil]
}

fn of_seat(scene: Scene, seat: Size, occupant: Person) -> SeatSurvey {
  claim result.seat == seat and result.is_for(scene, occupant)
  claim result.grades.sees_teacher == result.teacher.from_seat.is_clear()

  SeatSurvey {
    seat,
    occupant: occupant.who,
    grades: grades.of(scene, occupant),
    board: views.of_board(scene, occupant),
    teacher: sightline(scene, occupant, scene.teacher),
    classmates: scene.classmates_of(occupant).map(other => sightline(scene, occupant, other)),
  }
}

fn sightline(scene: Scene, occupant: Person, other: Person) -> Sightline {
  claim result.joins(scene, occupant, other)

  Sightline {
    other: other.who,
    from_seat: views.of_signer(scene, occupant, other),
    to_seat: views.of_signer(scene, other, occupant),
  }
}

// Whether a real pupil sits here and doesn't pass.
pub fn SeatSurvey.fails_a_pupil(self) -> Bool { @occupant is :pupil(_) and not @grades.both_pass() }
