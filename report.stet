// Puts the library's answers into words for a teacher.

pub module

import printf
import unicode
import ./grades { Grade, Grades }
import ./plan { Plan }
import ./scene { Blocker, Who }
import ./survey { SeatSurvey }
import ./swaps { Graded, Suggestion }
import ./views { Problem, Target, View }

// A table of grades, and then what spoils each seat's views.
pub fn of_survey(plan: Plan, seats: [SeatSurvey]) -> Text {
  pupils = seats.filter(seat => seat.occupant is :pupil(_))
  lessons = pupils.count(seat => seat.grades.lessons.passes)
  discussion = pupils.count(seat => seat.grades.discussion.passes)
  var lines: List<Text> = [
    "",
    "Pupils who pass: {lessons} of {pupils.size} for lessons, {discussion} for discussion.",
  ]
  for seat in seats {
    complaints = seat_complaints(plan, seat)
    if complaints.is_empty() { continue }
    lines += ["", "Seat {seat_label(plan, seat.seat, seat.occupant)}"]
    lines += complaints
  }

  grade_table(plan, seats) + printable(lines)
}

// The swaps to make, whose grades each one changes, and who fails at the `end` of them.
pub fn of_swaps(suggestions: [Suggestion], end: Graded) -> Text {
  plan = end.classroom.plan
  var lines = List<Text>()
  lines.push(
    if suggestions.is_empty() {
      "No single swap would help without harming someone."
    } else {
      "Make these changes in order. It's safe to stop after any of them."
    }
  )
  for at, step in suggestions {
    lines += ["", "{at + 1}. {instruction(step)}"]
    for pupil, before in step.before.grades {
      after = step.after.grades[pupil]
      if after != before {
        lines.push("   {plan.pupils[pupil].name}: {changes(before, after)}")
      }
    }
  }

  lines += ["", who_fails(end)]
  printable(lines)
}

// Names come from the plan's file, so they mustn't be able to control the terminal.
fn printable(lines: [Text]) -> Text {
  lines.map(line => "{printf.replace_control_chars(line)}\n").join("")
}

fn grade_table(plan: Plan, seats: [SeatSurvey]) -> Text {
  var rows: List<List<Text>> = [["Seat", "Pupil", "Lessons", "Discussion", "Sees", "Seen by"]]
  for seat in seats {
    classmates = seat.classmates
    rows.push([
      plan.seats[seat.seat].name,
      name_of(plan, seat.occupant),
      grade_word(seat.grades.lessons),
      grade_word(seat.grades.discussion),
      "{classmates.count(line => line.from_seat.is_clear())}/{classmates.size}",
      "{classmates.count(line => line.to_seat.is_clear())}/{classmates.size}",
    ])
  }

  unicode.format_table(rows, [])
}

table grade_word(grade: Grade) -> Str {
  :poor => "FAIL"
  :fair => "fair"
  :good => "good"
}

fn seat_complaints(plan: Plan, seat: SeatSurvey) -> List<Text> {
  var labelled: List<(Text, View)> = [
    ("can't see the teacher", seat.teacher.from_seat),
    ("can't see the board", seat.board),
  ]
  for line in seat.classmates {
    labelled.push(("can't see {name_of(plan, line.other)}", line.from_seat))
  }

  labelled.push(("isn't seen by the teacher", seat.teacher.to_seat))
  for line in seat.classmates {
    labelled.push(("isn't seen by {name_of(plan, line.other)}", line.to_seat))
  }

  labelled.retain(((_, view)) => not view.is_clear())
  labelled.map(((label, view)) => "  {label}: {reasons(plan, view)}")
}

fn reasons(plan: Plan, view: View) -> Text {
  var phrases = List<Text>()
  for problem in view.problems { phrases.push_unique(reason(plan, view, problem)) }
  phrases.join("; ")
}

// A cause that spoils both the face and the hands is worded the same for each.
fn reason(plan: Plan, view: View, problem: Problem) -> Text {
  match problem {
    :hidden(_, blocker) => {
      targets = targets_where(target => view.problems.has(:hidden(target, blocker)))
      "{targets} hidden by {blocker_name(plan, blocker)}"
    }
    :glare(:board, window) => "it reflects {plan.windows[window].name}"
    :glare(_, window) => {
      targets = targets_where(target => view.problems.has(:glare(target, window)))
      "glare from {plan.windows[window].name} behind the {targets}"
    }
    :too_far(distance, limit) => "{distance} cm away (limit {limit})"
    :too_much_turn(turn, limit) => "needs a turn of {turn} degrees (limit {limit})"
    :faces_away => "the signer can't turn far enough"
  }
}

fn targets_where(is_spoiled: fn(Target) -> Bool) -> Text {
  Target.all.filter(is_spoiled).map(target => target.name).join(" and ")
}

fn instruction(step: Suggestion) -> Text {
  plan = step.before.classroom.plan
  var moves = List<Text>()
  for pupil, from in step.before.classroom.seating.seat_of {
    to = step.after.classroom.seating.seat_of[pupil]
    if to == from { continue }
    name = plan.pupils[pupil].name
    moves.push("{name} from seat {plan.seats[from].name} to {plan.seats[to].name}")
  }

  "Move {moves.join(", and ")}."
}

fn changes(before: Grades, after: Grades) -> Text {
  var phrases = List<Text>()
  if after.sees_teacher and not before.sees_teacher { phrases.push("now sees the teacher") }
  if after.lessons != before.lessons {
    phrases.push("lessons {grade_word(before.lessons)} to {grade_word(after.lessons)}")
  }

  if after.discussion != before.discussion {
    phrases.push("discussion {grade_word(before.discussion)} to {grade_word(after.discussion)}")
  }

  phrases.join("; ")
}

fn who_fails(graded: Graded) -> Text {
  names = graded.failing().map(pupil => graded.classroom.plan.pupils[pupil].name)
  if names.is_empty() { "Every pupil passes." } else { "Still failing: {names.join(", ")}." }
}

fn seat_label(plan: Plan, seat: Size, occupant: Who) -> Text {
  "{plan.seats[seat].name} ({name_of(plan, occupant)})"
}

fn blocker_name(plan: Plan, blocker: Blocker) -> Text {
  match blocker {
    :obstacle(at) => plan.obstacles[at].name
    :person(who) => name_of(plan, who)
  }
}

fn name_of(plan: Plan, who: Who) -> Text {
  match who {
    :teacher => "the teacher"
    :pupil(at) => plan.pupils[at].name
    :newcomer => "empty"
  }
}
