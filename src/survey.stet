// Every seat's grades, with the views that explain them.
import ./classroom { Classroom }
import ./grades { Grades }
import ./scene { Person, Scene, Who }
import ./views { View }

// The two views between a seat and someone else.
pub data Sightline { other: Who, from_seat: View, to_seat: View }

pub data SeatSurvey {
  seat: Size,
  occupant: Who,
  grades: Grades,
  board: View,
  teacher: Sightline,
  classmates: List<Sightline>,
}

// Surveys each seat, in the plan's order. An empty seat is judged for a newcomer, who counts for
// nothing in the other seats' surveys.
pub fn of(classroom: Classroom) -> List<SeatSurvey> {
  scene = Scene(classroom)
  List.filled_by(classroom.plan.seats.size, seat => {
    of_seat(scene, seat, occupant_of(classroom, scene, seat))
  })
}

fn occupant_of(classroom: Classroom, scene: Scene, seat: Size) -> Person {
  pupil = classroom.seating.pupil_in(seat) else return scene.newcomer(classroom.plan.seats[seat])
  scene.pupils[pupil]
}

fn of_seat(scene: Scene, seat: Size, occupant: Person) -> SeatSurvey {
  SeatSurvey {
    seat,
    occupant: occupant.who,
    grades: grades.of(scene, occupant),
    board: views.of_board(scene, occupant),
    teacher: sightline(scene, occupant, scene.teacher),
    classmates: scene.classmates_of(occupant).map(other => sightline(scene, occupant, other)),
  }
}

fn sightline(scene: Scene, occupant: Person, other: Person) -> Sightline {
  Sightline {
    other: other.who,
    from_seat: views.of_signer(scene, occupant, other),
    to_seat: views.of_signer(scene, other, occupant),
  }
}

// Whether a real pupil sits here and doesn't pass.
pub fn SeatSurvey.fails_a_pupil(self) -> Bool { @occupant is :pupil(_) and not @grades.both_pass() }
