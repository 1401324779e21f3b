// Suggests seat swaps that help somebody and cost nobody a pass.

pub module

import ./classroom { Classroom }
import ./grades { Grades }

// Whoever is in these two seats changes places. If one is empty, a pupil just moves there.
pub data Swap { first_seat: Size, second_seat: Size }

// A classroom, and each pupil's grades in it.
pub type Graded { pub readonly classroom: Classroom, pub readonly grades: List<Grades> }
  claim @grades == grades.of_class(@classroom)

pub fn Graded.new(classroom: Classroom) -> Graded {
  Graded { classroom, grades: grades.of_class(classroom) }
}

// The pupils who fail for lessons, for discussion or for both, by their positions in the plan.
pub fn Graded.failing(self) -> List<Size> {
  claim every pupil, has in @grades {
    result.has(pupil) == (has.lessons is :poor or has.discussion is :poor)
  }

  var pupils = List<Size>()
  for pupil, has in @grades {
    if not has.both_pass() { pupils.push(pupil) }
  }

  pupils
}

pub data Suggestion { swap: Swap, before: Graded, after: Graded }

// Swaps to make in order, until no single swap would help. Each is judged in the room that the ones
// before it leave, because two swaps that are safe apart may not be safe together.
pub fn suggest(classroom: Classroom) -> List<Suggestion> {
  // Each swap starts where the one before it ended.
  claim if result.first() is some(first) { first.before.classroom == classroom }
  claim every at in 1..result.size { result[at].before == result[at - 1].after }
  claim every step in result { is_sound(step) }

  // Each is the best safe swap, and none that's safe would improve on where they end.
  claim every step in result { is_unbeaten(step.after.grades, step.before) }
  claim if result.last() is some(last) { is_unbeaten(last.after.grades, last.after) }
  claim if result.is_empty() { is_unbeaten(Graded(classroom).grades, Graded(classroom)) }

  claim terminates

  var suggestions = List<Suggestion>(), current = Graded(classroom)
  spec top_score = 2 * current.grades.size
  while best_swap(current) is some(suggestion) {
    // Each swap raises the score, and no part of it can pass two for each pupil.
    decreases (
      top_score - score(current.grades).0,
      top_score - score(current.grades).1,
      top_score - score(current.grades).2,
    )
    invariant top_score == 2 * current.grades.size
    invariant if suggestions.last() is some(last) {
      last.after == current
    } else {
      current == Graded(classroom)
    }

    current = suggestion.after
    suggestions.push(suggestion)
  }

  suggestions
}

spec fn is_sound(step: Suggestion) -> Bool {
  only_swaps(step.swap, step.before.classroom, step.after.classroom)
    and keeps_every_pass(step.before.grades, step.after.grades)
    and helps_somebody(step.before.grades, step.after.grades)
}

// The same pupils are in the same room, and only those in the two seats have moved. That each has
// a seat of their own is true of every Classroom.
spec fn only_swaps(swap: Swap, before: Classroom, after: Classroom) -> Bool {
  (a, b) = (swap.first_seat, swap.second_seat)
  after.plan == before.plan
    and after.seating.seat_of.size == before.seating.seat_of.size
    and every pupil, seat in before.seating.seat_of {
      after.seating.seat_of[pupil] == if seat == a { b } else if seat == b { a } else { seat }
    }
}

spec fn keeps_every_pass(before: [Grades], after: [Grades]) -> Bool {
  after.size == before.size and every pupil, had in before {
    (if had.lessons.passes { after[pupil].lessons.passes })
      and (if had.discussion.passes { after[pupil].discussion.passes })
      and (if had.sees_teacher { after[pupil].sees_teacher })
  }
}

spec fn helps_somebody(before: [Grades], after: [Grades]) -> Bool {
  after.size == before.size and any pupil, had in before {
    (after[pupil].sees_teacher and not had.sees_teacher)
      or Int(after[pupil].lessons) > Int(had.lessons)
      or Int(after[pupil].discussion) > Int(had.discussion)
  }
}

// No safe swap from `start` scores higher than `best`.
spec fn is_unbeaten(best: [Grades], start: Graded) -> Bool {
  seat_count = start.classroom.plan.seats.size
  every a in 0..seat_count {
    every b in a + 1..seat_count { not beats(start, a, b, score(best)) }
  }
}

spec fn beats(start: Graded, a: Size, b: Size, best_score: (Int, Int, Int)) -> Bool {
  score_if_safe(start, a, b) is some(swapped_score) and swapped_score > best_score
}

spec fn score_if_safe(start: Graded, a: Size, b: Size) -> (Int, Int, Int)? {
  opaque
  if not (a < b < start.classroom.plan.seats.size) { return none }
  if Graded(start.classroom.swapped(a, b)) returns _ {
    after = Graded(start.classroom.swapped(a, b))
    if keeps_every_pass(start.grades, after.grades) { return score(after.grades) }
  }

  none
}

// Of equally helpful swaps, the one whose seats come first in the plan wins.
fn best_swap(before: Graded) -> Suggestion? {
  claim if result is some(step) { step.before == before and is_sound(step) }
  claim if result is some(step) { score(step.after.grades) > score(before.grades) }
  claim is_unbeaten(if result is some(step) { step.after.grades } else { before.grades }, before)

  seat_count = before.classroom.plan.seats.size
  var best: Suggestion? = none, best_score = score(before.grades)
  for first_seat in 0..seat_count {
    // Only a sound swap is ever kept.
    invariant if best is some(step) { step.before == before and is_sound(step) }
    invariant best_score >= score(before.grades)
    invariant best_score
      == if best is some(step) { score(step.after.grades) } else { score(before.grades) }
    invariant every a in 0..first_seat {
      every b in a + 1..seat_count { not beats(before, a, b, best_score) }
    }

    for second_seat in first_seat + 1..seat_count {
      invariant every b in first_seat + 1..second_seat {
        not beats(before, first_seat, b, best_score)
      }

      // Everyone is graded again, since a tall pupil who moves can block one who didn't.
      after = Graded(before.classroom.swapped(first_seat, second_seat))
      if score(after.grades) > best_score and harms_nobody(before.grades, after.grades) {
        proof higher_score_helps(before.grades, after.grades)
        best_score = score(after.grades)
        best = Suggestion { swap: Swap { first_seat, second_seat }, before, after }
      }
    }
  }

  best
}

// Seeing the teacher matters most, then passes, and then good grades.
fn score(class: [Grades]) -> (Int, Int, Int) {
  claim result.0 <= class.size and result.1 <= 2 * class.size and result.2 <= 2 * class.size

  (
    class.count(pupil => pupil.sees_teacher),
    class.count(pupil => pupil.lessons.passes) + class.count(pupil => pupil.discussion.passes),
    class.count(pupil => pupil.lessons is :good) + class.count(pupil => pupil.discussion is :good),
  )
}

fn harms_nobody(before: [Grades], after: [Grades]) -> Bool {
  require after.size == before.size

  claim result == keeps_every_pass(before, after)

  for pupil, had in before {
    if is_harmed(had, after[pupil]) { return false }
  }

  true
}

// Even a pupil who already fails is harmed by losing sight of the teacher.
fn is_harmed(before: Grades, after: Grades) -> Bool {
  (before.sees_teacher and not after.sees_teacher)
    or (before.lessons.passes and not after.lessons.passes)
    or (before.discussion.passes and not after.discussion.passes)
}

proof fn higher_score_helps(before: [Grades], after: [Grades]) {
  require after.size == before.size

  claim if score(after) > score(before) { helps_somebody(before, after) }
}
