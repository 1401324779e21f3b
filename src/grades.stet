// Grades a seat for lessons and for discussion, by what its pupil sees and who sees them.
import ./classroom { Classroom }
import ./plan { Percent }
import ./scene { Person, Scene }
import ./views { sees }

pub table Grade | passes: Bool {
  poor          | false
  fair          | true
  good          | true
}

pub data Grades { sees_teacher: Bool, lessons: Grade, discussion: Grade }

pub fn Grades.both_pass(self) -> Bool { @lessons.passes and @discussion.passes }

// Each pupil's grades, in the plan's order.
pub fn of_class(classroom: Classroom) -> List<Grades> {
  claim result.size == classroom.plan.pupils.size
  claim every at, pupil in Scene(classroom).pupils { result[at] == of(Scene(classroom), pupil) }

  scene = Scene(classroom)
  scene.pupils.map(pupil => of(scene, pupil))
}

pub fn of(scene: Scene, pupil: Person) -> Grades {
  // A seat that can't see the teacher's signing never passes, however good its other views.
  claim result.sees_teacher == sees(scene, pupil, scene.teacher)
  claim if result.lessons.passes or result.discussion.passes { result.sees_teacher }
  claim result.lessons.passes == (result.sees_teacher and views.of_board(scene, pupil).is_clear())

  if not sees(scene, pupil, scene.teacher) {
    return Grades { sees_teacher: false, lessons: :poor, discussion: :poor }
  }

  lessons = for_lessons(scene, pupil)
  Grades { sees_teacher: true, lessons, discussion: for_discussion(scene, pupil) }
}

fn for_lessons(scene: Scene, pupil: Person) -> Grade {
  if not views.of_board(scene, pupil).is_clear() { return :poor }
  if sees(scene, scene.teacher, pupil) { :good } else { :fair }
}

fn for_discussion(scene: Scene, pupil: Person) -> Grade {
  classmates = scene.classmates_of(pupil)
  needed = classmates_needed(classmates.size, scene.plan.limits.classmates_percent)
  var unseen = 0
  for classmate in classmates {
    if not sees(scene, pupil, classmate) { unseen += 1 }
    if classmates.size - unseen < needed { return :poor }
  }

  if unseen > 0 or not sees(scene, scene.teacher, pupil) { return :fair }
  if classmates.all(classmate => sees(scene, classmate, pupil)) { :good } else { :fair }
}

fn classmates_needed(classmates: Size, percent: Percent) -> Int {
  (classmates * percent).ceil_div(100)
}
