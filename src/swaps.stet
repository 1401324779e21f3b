// Suggests seat swaps that help somebody and cost nobody a pass.
import ./classroom { Classroom }
import ./grades { Grades }

// Whoever is in these two seats changes places. If one is empty, a pupil just moves there.
pub data Swap { first_seat: Size, second_seat: Size }

// A classroom, and each pupil's grades in it.
pub type Graded { pub readonly classroom: Classroom, pub readonly grades: List<Grades> }
  claim @grades == grades.of_class(@classroom)

pub fn Graded.new(classroom: Classroom) -> Graded {
  Graded { classroom, grades: grades.of_class(classroom) }
}

pub data Suggestion { swap: Swap, before: Graded, after: Graded }

// Swaps to make in order, until no single swap would help. Each is judged in the room that the ones
// before it leave, because two swaps that are safe apart may not be safe together.
pub fn suggest(classroom: Classroom) -> List<Suggestion> {
  var suggestions = List<Suggestion>(), current = Graded(classroom)
  while best_swap(current) is some(suggestion) {
    current = suggestion.after
    suggestions.push(suggestion)
  }

  suggestions
}

// Of equally helpful swaps, the one whose seats come first in the plan wins.
fn best_swap(before: Graded) -> Suggestion? {
  seat_count = before.classroom.plan.seats.size
  var best: Suggestion? = none, best_score = score(before.grades)
  for first_seat in 0..seat_count {
    for second_seat in first_seat + 1..seat_count {
      // Everyone is graded again, since a tall pupil who moves can block one who didn't.
      after = Graded(before.classroom.swapped(first_seat, second_seat))
      if score(after.grades) > best_score and harms_nobody(before.grades, after.grades) {
        best_score = score(after.grades)
        best = Suggestion { swap: Swap { first_seat, second_seat }, before, after }
      }
    }
  }

  best
}

// Seeing the teacher matters most, then passes, and then good grades.
fn score(class: [Grades]) -> (Int, Int, Int) {
  (
    class.count(pupil => pupil.sees_teacher),
    class.count(pupil => pupil.lessons.passes) + class.count(pupil => pupil.discussion.passes),
    class.count(pupil => pupil.lessons is :good) + class.count(pupil => pupil.discussion is :good),
  )
}

fn harms_nobody(before: [Grades], after: [Grades]) -> Bool {
  for pupil, had in before {
    if is_harmed(had, after[pupil]) { return false }
  }

  true
}

// Even a pupil who already fails is harmed by losing sight of the teacher.
fn is_harmed(before: Grades, after: Grades) -> Bool {
  (before.sees_teacher and not after.sees_teacher)
    or (before.lessons.passes and not after.lessons.passes)
    or (before.discussion.passes and not after.discussion.passes)
}
