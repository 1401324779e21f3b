// Grades a seat for lessons and for discussion, by what its pupil sees and who sees them.

pub module

import ./classroom { Classroom }
import ./plan { Percent }
import ./scene { Person, Scene }
import ./views { sees }

pub table Grade | passes: Bool {
  poor          | false
  fair          | true
  good          | true
}

pub data Grades { sees_teacher: Bool, lessons: Grade, discussion: Grade }

pub fn Grades.both_pass(self) -> Bool { @lessons.passes and @discussion.passes }

// Each pupil's grades, in the plan's order.
pub fn of_class(classroom: Classroom) -> List<Grades> {
  claim result.size == classroom.plan.pupils.size
  claim every at, pupil in Scene(classroom).pupils { result[at] == of(Scene(classroom), pupil) }

  scene = Scene(classroom)
  scene.pupils.map(pupil => of(scene, pupil))
}

pub fn of(scene: Scene, pupil: Person) -> Grades {
  // A seat that can't see the teacher's signing never passes, however good its other views.
  claim result.sees_teacher == sees(scene, pupil, scene.teacher)
  claim if result.lessons.passes or result.discussion.passes { result.sees_teacher }
  claim result.lessons.passes == (result.sees_teacher and views.of_board(scene, pupil).is_clear())
  claim (result.lessons is :good) == (result.lessons.passes and sees(scene, scene.teacher, pupil))
  claim result.discussion.passes == (result.sees_teacher and sees_enough_classmates(scene, pupil))
  claim (result.discussion is :good)
    == (result.discussion.passes and sees_and_is_seen_by_all(scene, pupil))

  if not sees(scene, pupil, scene.teacher) {
    return Grades { sees_teacher: false, lessons: :poor, discussion: :poor }
  }

  lessons = for_lessons(scene, pupil)
  Grades { sees_teacher: true, lessons, discussion: for_discussion(scene, pupil) }
}

spec fn sees_enough_classmates(scene: Scene, pupil: Person) -> Bool {
  others = scene.pupils.filter(other => other.who != pupil.who)
  100 * others.count(other => follows(scene, pupil, other))
    >= others.size * scene.plan.limits.classmates_percent
}

spec fn sees_and_is_seen_by_all(scene: Scene, pupil: Person) -> Bool {
  is_mutual(scene, pupil, scene.teacher)
    and every other in scene.pupils { other.who == pupil.who or is_mutual(scene, pupil, other) }
}

spec fn is_mutual(scene: Scene, a: Person, b: Person) -> Bool {
  follows(scene, a, b) and follows(scene, b, a)
}

// `sees`, with an answer even for two people in one place.
spec fn follows(scene: Scene, viewer: Person, signer: Person) -> Bool {
  viewer.spot != signer.spot
    and sees(scene, viewer, signer) returns _
    and sees(scene, viewer, signer)
}

fn for_lessons(scene: Scene, pupil: Person) -> Grade {
  if not views.of_board(scene, pupil).is_clear() { return :poor }
  if sees(scene, scene.teacher, pupil) { :good } else { :fair }
}

fn for_discussion(scene: Scene, pupil: Person) -> Grade {
  proved require follows(scene, pupil, scene.teacher)

  claim result.passes == sees_enough_classmates(scene, pupil)
  claim (result is :good) == (result.passes and sees_and_is_seen_by_all(scene, pupil))

  classmates = scene.classmates_of(pupil)
  needed = classmates_needed(classmates.size, scene.plan.limits.classmates_percent)
  var unseen = 0
  prove classmates == scene.pupils.filter(other => other.who != pupil.who)

  // The share that the teacher set comes to `needed` classmates.
  prove sees_enough_classmates(scene, pupil)
    == (classmates.count(other => follows(scene, pupil, other)) >= needed)
  for at, classmate in classmates {
    // Of the classmates tried so far, all but `unseen` are seen.
    invariant at - unseen == classmates[..at].count(other => follows(scene, pupil, other))
    invariant classmates.size - unseen >= needed
    invariant (unseen == 0) == every other in classmates[..at] { follows(scene, pupil, other) }

    if not sees(scene, pupil, classmate) { unseen += 1 }
    prove classmates[..at + 1].count(other => follows(scene, pupil, other)) == at + 1 - unseen
    proof at_best_sees_the_rest(scene, pupil, classmates, at + 1)
    if classmates.size - unseen < needed { return :poor }
  }

  if unseen > 0 or not sees(scene, scene.teacher, pupil) { return :fair }
  prove if sees_and_is_seen_by_all(scene, pupil) {
    every other in classmates { follows(scene, other, pupil) }
  }

  if classmates.all(classmate => sees(scene, classmate, pupil)) { :good } else { :fair }
}

fn classmates_needed(classmates: Size, percent: Percent) -> Int {
  (classmates * percent).ceil_div(100)
}

proof fn at_best_sees_the_rest(scene: Scene, pupil: Person, others: [Person], tried: Size) {
  require tried <= others.size

  claim others.count(other => follows(scene, pupil, other))
    <= others[..tried].count(other => follows(scene, pupil, other)) + others.size - tried
}
