import ./classroom { Classroom }
import ./plan { Obstacle, Plan }
import ./samples

// Each pupil's grades for lessons and for discussion.
fn graded(sample: Plan) -> List<(Grade, Grade)> {
  scene = Scene(Classroom(sample))
  scene.pupils.map(pupil => of(scene, pupil)).map(both => (both.lessons, both.discussion))
}

test "seats that see and are seen by everyone are good" {
  expect graded(samples.two_pupils()) == [(:good, :good), (:good, :good)]
}

test "losing just the teacher's hands fails both, even if no classmates are needed" {
  var sample = samples.two_pupils()
  sample.limits.classmates_percent = 0
  sample.obstacles = [Obstacle { name: "globe", x: 200, y: 250, width: 20, depth: 20, top: 110 }]
  expect graded(sample) == [(:poor, :poor), (:good, :good)]
}

test "losing the board fails only lessons" {
  var sample = samples.two_pupils()
  sample.obstacles = [Obstacle { name: "cupboard", x: 510, y: 10, width: 40, depth: 20, top: 180 }]
  expect graded(sample) == [(:poor, :good), (:poor, :good)]
}

test "a seat that the teacher can't see is only fair" {
  var sample = samples.two_pupils()
  sample.obstacles = [Obstacle { name: "desk", x: 200, y: 360, width: 50, depth: 20, top: 90 }]
  expect graded(sample) == [(:fair, :fair), (:good, :good)]
}

test "a one-way view fails the one who can't see, and is fair for the one who isn't seen" {
  var sample = samples.two_pupils()
  sample.pupils[0].max_turn = 60
  sample.limits.classmates_percent = 1
  expect graded(sample) == [(:good, :poor), (:good, :fair)]

  sample.limits.classmates_percent = 0
  expect graded(sample) == [(:good, :fair), (:good, :fair)]
}

test "a pupil who's alone with the teacher can still hold a discussion" {
  var sample = samples.two_pupils()
  sample.pupils.truncate(1)
  expect graded(sample) == [(:good, :good)]
}

test "the share of classmates is rounded up" {
  expect classmates_needed(8, 75) == 6
  expect classmates_needed(7, 75) == 6
}
