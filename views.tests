import ./classroom { Classroom }
import ./plan { Obstacle, Plan, Seat, Teacher, Wall, WallArea, Window }
import ./samples

const asha = Who.pupil(0)
const bikash = Who.pupil(1)

fn person(scene: Scene, who: Who) -> Person {
  if who is :pupil(at) { scene.pupils[at] } else { scene.teacher }
}

fn signing(sample: Plan, viewer: Who, signer: Who) -> List<Problem> {
  scene = Scene(Classroom(sample))
  of_signer(scene, person(scene, viewer), person(scene, signer)).problems
}

fn board(sample: Plan, viewer: Who) -> List<Problem> {
  scene = Scene(Classroom(sample))
  of_board(scene, person(scene, viewer)).problems
}

test "every view across an empty room is clear" {
  viewer = each(asha, bikash, Who.teacher)
  signer = each(asha, bikash, Who.teacher)
  if viewer != signer { expect signing(samples.two_pupils(), viewer, signer) == [] }
  expect board(samples.two_pupils(), viewer) == []
}

test "a pillar hides the teacher only from the pupil behind it" {
  var sample = samples.two_pupils()
  sample.obstacles.push(Obstacle { name: "pillar", x: 200, y: 250, width: each(1, 30), depth: 1 })
  expect signing(sample, asha, :teacher)
    == [:hidden(:face, :obstacle(0)), :hidden(:hands, :obstacle(0))]
  expect signing(sample, bikash, :teacher) == []
}

test "a lectern can hide just the hands, and a hanging chart just the face" {
  var sample = samples.two_pupils()
  sample.obstacles = [Obstacle { name: "lectern", x: 200, y: 130, width: 50, depth: 20, top: 110 }]
  expect signing(sample, asha, :teacher) == [:hidden(:hands, :obstacle(0))]

  sample.obstacles = [Obstacle { name: "chart", x: 200, y: 130, width: 50, depth: 2, bottom: 140 }]
  expect signing(sample, asha, :teacher) == [:hidden(:face, :obstacle(0))]
}

test "a high desk blocks one direction and not the other" {
  var sample = samples.two_pupils()
  sample.obstacles.push(Obstacle { name: "desk", x: 230, y: 400, width: 20, depth: 60, top: 85 })
  expect signing(sample, asha, bikash) == []
  expect signing(sample, bikash, asha) == [:hidden(:hands, :obstacle(0))]
}

test "a pupil sees over a short classmate, but not over a tall one" {
  var sample = samples.two_pupils()
  sample.seats[1].x = 200
  sample.seats[1].y = 300
  sample.pupils[1].eye_height = 89
  expect signing(sample, asha, :teacher) == []

  sample.pupils[1].eye_height = 90
  expect signing(sample, asha, :teacher) == [:hidden(:hands, :person(bikash))]

  sample.pupils[1].eye_height = 125
  expect signing(sample, asha, :teacher)
    == [:hidden(:face, :person(bikash)), :hidden(:hands, :person(bikash))]
}

test "the teacher can be in the way of the board" {
  var sample = samples.two_pupils()
  sample.teacher.x = 400
  expect board(sample, bikash) == [:hidden(:board, :person(:teacher))]
}

test "a classmate's shoulder can hide the hands, though their head is out of the way" {
  var sample = samples.two_pupils()
  sample.pupils[1].eye_height = 125
  sample.seats[1].y = 300
  sample.seats[1].x = 227
  expect signing(sample, asha, :teacher) == []

  sample.seats[1].x = 226
  expect signing(sample, asha, :teacher) == [:hidden(:hands, :person(bikash))]
}

test "the teacher's body hides two pupils from each other" {
  var sample = samples.two_pupils()
  sample.teacher.x = 300
  sample.teacher.y = 400
  (viewer, signer) = each((asha, bikash), (bikash, asha))
  expect signing(sample, viewer, signer)
    == [:hidden(:face, :person(:teacher)), :hidden(:hands, :person(:teacher))]
}

test "someone too short to have a body blocks views only with their head" {
  var sample = samples.two_pupils()
  sample.teacher = Teacher { x: 300, y: 415, eye_height: each(21, 22) }
  sample.seats[1].x = 780
  for edit pupil in sample.pupils { pupil.eye_height = 3 }
  expect signing(sample, asha, bikash) == []
}

test "the viewer's own distance limit counts, and not the signer's" {
  var sample = samples.two_pupils()
  sample.pupils[0].max_distance = 200
  expect signing(sample, asha, bikash) == []

  sample.pupils[0].max_distance = 199
  expect signing(sample, asha, bikash) == [:too_far(200, 199)]
  expect signing(sample, bikash, asha) == []
}

test "the teacher has the class's distance limit, even if a pupil can see farther" {
  var sample = samples.two_pupils()
  sample.pupils[0].max_distance = 300
  sample.limits.max_distance = 300
  expect signing(sample, :teacher, asha) == []

  sample.limits.max_distance = 299
  expect signing(sample, :teacher, asha) == [:too_far(300, 299)]
  expect signing(sample, asha, :teacher) == []
}

test "the teacher can turn right round, whatever the class's limit" {
  var sample = samples.two_pupils()
  sample.limits.max_turn = 0
  sample.teacher.y = 550
  sample.seats[0].facing = 180
  expect signing(sample, :teacher, asha) == []
  expect signing(sample, asha, :teacher) == []
}

test "a pupil's own turning limit replaces that of the class" {
  var sample = samples.two_pupils()
  sample.limits.max_turn = 89
  sample.pupils[1].max_turn = 90
  expect signing(sample, asha, bikash) == [:too_much_turn(90, 89)]
  expect signing(sample, bikash, asha) == []
}

test "the board's far end has to be within both limits" {
  var sample = samples.two_pupils()
  sample.limits.max_distance = 499
  sample.limits.max_turn = 36
  expect board(sample, asha) == [:too_far(500, 499), :too_much_turn(37, 36)]
}

test "a board that's straight behind needs a half turn, though its ends need less" {
  var sample = samples.two_pupils()
  sample.limits.max_turn = 170
  sample.seats[1].facing = 180
  expect board(sample, bikash) == [:too_much_turn(180, 170)]
}

test "a long board that's close behind needs a half turn, though its ends are to either side" {
  var sample = samples.two_pupils()
  sample.room.width = 4000
  sample.limits.max_distance = 3000
  sample.board.on = WallArea { ..sample.board.on, from: 0, to: 4000 }
  sample.seats[0] = Seat { name: "A", x: 2000, y: 15, facing: 0 }
  expect board(sample, asha) == []

  sample.seats[0].facing = each(100, 179, 180, 260)
  expect board(sample, asha) == [:too_much_turn(180, 90)]
}

test "a signer in front has to be able to turn side on" {
  var sample = samples.two_pupils()
  for edit seat in sample.seats { seat.facing = 90 }
  expect signing(sample, asha, bikash) == []

  sample.pupils[1].max_turn = 89
  expect signing(sample, asha, bikash) == [:faces_away]
}

fn window_on(wall: Wall, from: Int, to: Int, bottom: Int = 50) -> Window {
  Window { name: "window", on: WallArea { wall, from, to, bottom, top: 250 } }
}

test "a bright window behind the teacher dazzles only those in line with it" {
  var sample = samples.two_pupils()
  sample.windows = [window_on(:front, 180, 280)]
  expect signing(sample, asha, :teacher) == [:glare(:face, 0), :glare(:hands, 0)]
  expect signing(sample, bikash, :teacher) == []
  expect signing(sample, :teacher, asha) == []

  sample.windows[0].bright = false
  expect signing(sample, asha, :teacher) == []
}

test "a window on any wall dazzles in one direction only" {
  (glass, viewer, signer) = each(
    (window_on(:left, 350, 450), bikash, asha),
    (window_on(:right, 350, 450), asha, bikash),
    (window_on(:back, 150, 250, bottom: 0), Who.teacher, asha),
  )
  sample = Plan { ..samples.two_pupils(), windows: [glass] }
  expect signing(sample, viewer, signer) == [:glare(:face, 0), :glare(:hands, 0)]
  expect signing(sample, signer, viewer) == []
}

test "a pupil who looks up sees a window that's higher than the teacher's head" {
  var sample = samples.two_pupils()
  sample.windows = [window_on(:front, 180, 280, bottom: 174)]
  expect signing(sample, asha, :teacher) == [:glare(:face, 0)]

  sample.windows = [window_on(:front, 180, 280, bottom: 175)]
  expect signing(sample, asha, :teacher) == []
}

test "only a shiny board reflects a window, and only toward some seats" {
  var sample = samples.two_pupils()
  sample.windows = [window_on(:right, 450, 550), window_on(:front, 500, 600)]
  expect board(sample, asha) == []

  sample.board.shiny = true
  expect board(sample, asha) == [:glare(:board, 0)]
  expect board(sample, bikash) == []

  sample.windows[0].bright = false
  expect board(sample, asha) == []
}

test "a window that's just beside the signer doesn't dazzle, even along a slanting view" {
  var sample = samples.two_pupils()
  sample.teacher = Teacher { x: 500, y: 60, eye_height: 120 }
  sample.seats[0] = Seat { name: "A", x: 780, y: 150, facing: 290 }

  // The line past the edge of the teacher's hands meets the wall at x = 69.3.
  sample.windows = [window_on(:front, 0, each(65..=69))]
  expect signing(sample, asha, :teacher) == []

  sample.windows = [window_on(:front, 0, 70)]
  expect signing(sample, asha, :teacher) == [:glare(:hands, 0)]
}

test "a shiny board doesn't reflect a window that's just past its edge" {
  var sample = samples.two_pupils()
  sample.board.shiny = true
  sample.board.on.from = 450

  // The line that the board's left edge reflects meets the right wall at y = 560.
  sample.windows = [window_on(:right, each(560, 561), 600)]
  expect board(sample, asha) == []

  sample.windows = [window_on(:right, 559, 600)]
  expect board(sample, asha) == [:glare(:board, 0)]
}

test "the quick answer agrees with the full list of problems" (seed: u32) {
  scene = Scene(Classroom(samples.scattered(seed)))
  people = scene.pupils + [scene.teacher]
  for viewer in people {
    for signer in people.filter(other => other.who != viewer.who) {
      expect sees(scene, viewer, signer) == of_signer(scene, viewer, signer).is_clear()
    }
  }
}
