// A slow, plain model of the rules in NOTES.md and README.md. It works from the plan alone, and
// shares only types with the code that it checks.
import ./geometry { Block, Panel, Spot, Stretch, Vector }
import ./plan { Plan, Seat, WallArea }
import ./scene { Blocker, Who }
import ./views { Problem, Target }

pub data Figure { who: Who, eye: Vector, facing: Int, max_distance: Int, max_turn: Int }

pub fn teacher(plan: Plan) -> Figure {
  eye = Vector { x: plan.teacher.x, y: plan.teacher.y, z: plan.teacher.eye_height }
  Figure { who: :teacher, eye, facing: 0, max_distance: plan.limits.max_distance, max_turn: 180 }
}

pub fn occupant(plan: Plan, seat: Seat) -> Figure {
  shortest = plan.pupils.map(pupil => pupil.eye_height).sorted()[0]
  var figure = Figure {
    who: :newcomer,
    eye: Vector { x: seat.x, y: seat.y, z: shortest },
    facing: seat.facing,
    max_distance: plan.limits.max_distance,
    max_turn: plan.limits.max_turn,
  }

  for at, pupil in plan.pupils {
    if pupil.seat != seat.name { continue }
    figure.who = :pupil(at)
    figure.eye.z = pupil.eye_height
    if pupil.max_distance is some(limit) { figure.max_distance = limit }
    if pupil.max_turn is some(limit) { figure.max_turn = limit }
  }

  figure
}

// Everyone who's really in the room.
pub fn people(plan: Plan) -> List<Figure> {
  seated = plan.seats.map(seat => occupant(plan, seat))
  seated.filter(figure => figure.who != :newcomer) + [teacher(plan)]
}

pub fn signer_problems(plan: Plan, viewer: Figure, signer: Figure) -> Set<Problem> {
  (hands_width, hands_drop) = if signer.who is :teacher { (60, 45) } else { (40, 30) }
  face = square_on(viewer, signer, 16, -12, 6)
  hands = square_on(viewer, signer, hands_width, -hands_drop, -12)
  var problems = Set<Problem>()
  for (target, panel) in [(Target.face, face), (Target.hands, hands)] {
    for (blocker, block) in shapes(plan, [viewer.who, signer.who]) {
      if meets(viewer.eye, panel, :in_front, block) { problems.add(:hidden(target, blocker)) }
    }

    for at, window in plan.windows {
      if window.bright and meets(viewer.eye, panel, :behind, patch(plan, window.on)) {
        problems.add(:glare(target, at))
      }
    }
  }

  add_strain(edit problems, viewer, distance(viewer, signer.eye), turn(viewer, signer.eye))
  if turn(signer, viewer.eye) - signer.max_turn > 90 { problems.add(:faces_away) }
  problems
}

pub fn board_problems(plan: Plan, viewer: Figure) -> Set<Problem> {
  Block { low, high } = patch(plan, plan.board.on)
  (start, end) = (Spot { x: low.x, y: low.y }, Spot { x: high.x, y: high.y })
  panel = Panel { start, end, bottom: low.z, top: high.z }
  var problems = Set<Problem>()
  for (blocker, block) in shapes(plan, [viewer.who]) {
    if meets(viewer.eye, panel, :in_front, block) { problems.add(:hidden(:board, blocker)) }
  }

  // A mirror shows what the viewer's own image would see, looking out through it.
  image = match plan.board.on.wall {
    :front | :back => Vector { ..viewer.eye, y: 2 * low.y - viewer.eye.y }
    :left | :right => Vector { ..viewer.eye, x: 2 * low.x - viewer.eye.x }
  }

  for at, window in plan.windows {
    if plan.board.shiny and window.bright and meets(image, panel, :behind, patch(plan, window.on)) {
      problems.add(:glare(:board, at))
    }
  }

  farthest = max(distance(viewer, low), distance(viewer, high))
  widest = if is_behind(viewer, low, high) {
    180
  } else {
    max(turn(viewer, low), turn(viewer, high))
  }

  add_strain(edit problems, viewer, farthest, widest)
  problems
}

fn add_strain(edit problems: Set<Problem>, viewer: Figure, length: Int, angle: Int) {
  if length > viewer.max_distance { problems.add(:too_far(length, viewer.max_distance)) }
  if angle > viewer.max_turn { problems.add(:too_much_turn(angle, viewer.max_turn)) }
}

// Every obstacle, and everyone but those who are `left_out`.
fn shapes(plan: Plan, left_out: [Who]) -> List<(Blocker, Block)> {
  var found = List<(Blocker, Block)>()
  for at, thing in plan.obstacles {
    (x, y) = ((thing.width + 1) / 2, (thing.depth + 1) / 2)
    low = Vector { x: thing.x - x, y: thing.y - y, z: thing.bottom }
    high = Vector { x: thing.x + x, y: thing.y + y, z: thing.top else plan.room.height }
    found.push((:obstacle(at), Block { low, high }))
  }

  for figure in people(plan).filter(other => not left_out.has(other.who)) {
    eye = figure.eye
    shoulders = eye.z - if figure.who is :teacher { 22 } else { 18 }
    for (half, bottom, top) in [(15, 0, shoulders), (8, shoulders, eye.z + 12)] {
      if top <= bottom { continue }  // Someone whose shoulders aren't above the floor has no body.
      low = Vector { x: eye.x - half, y: eye.y - half, z: bottom }
      high = Vector { x: eye.x + half, y: eye.y + half, z: top }
      found.push((:person(figure.who), Block { low, high }))
    }
  }

  found
}

// An area of a wall, which has no thickness.
fn patch(plan: Plan, area: WallArea) -> Block {
  along: (Int, Int) = (area.from, area.to)
  (width, depth) = (Int(plan.room.width), Int(plan.room.depth))
  (x, y) = match area.wall {
    :front => (along, (0, 0))
    :back => (along, (depth, depth))
    :left => ((0, 0), along)
    :right => ((width, width), along)
  }

  low = Vector { x: x.0, y: y.0, z: area.bottom }
  Block { low, high: Vector { x: x.1, y: y.1, z: area.top } }
}

// `bottom` and `top` are measured from the signer's eyes.
fn square_on(viewer: Figure, signer: Figure, width: Int, bottom: Int, top: Int) -> Panel {
  eye = signer.eye
  angle = F64(viewer.eye.y - eye.y).atan2(F64(viewer.eye.x - eye.x))
  x = nearest(F64(width / 2) * angle.sin())
  y = nearest(F64(width / 2) * angle.cos())
  (start, end) = (Spot { x: eye.x + x, y: eye.y - y }, Spot { x: eye.x - x, y: eye.y + y })
  Panel { start, end, bottom: eye.z + bottom, top: eye.z + top }
}

fn nearest(number: F64) -> Int { number.round().to_int() else panic("a length is finite") }

fn distance(viewer: Figure, to: Vector) -> Int {
  nearest(F64((to.x - viewer.eye.x).pow(2) + (to.y - viewer.eye.y).pow(2)).sqrt().ceil())
}

// How far a point is ahead of the viewer, and how far to their right.
fn offset(viewer: Figure, to: Vector) -> (F64, F64) {
  (x, y) = (F64(to.x - viewer.eye.x), F64(to.y - viewer.eye.y))
  facing = F64(viewer.facing).to_radians()
  (x * facing.sin() - y * facing.cos(), x * facing.cos() + y * facing.sin())
}

fn turn(viewer: Figure, to: Vector) -> Int {
  (ahead, aside) = offset(viewer, to)
  nearest(aside.abs().atan2(ahead).to_degrees())
}

// Whether the line from `a` to `b` passes straight behind the viewer.
fn is_behind(viewer: Figure, a: Vector, b: Vector) -> Bool {
  (a_ahead, a_aside) = offset(viewer, a)
  (b_ahead, b_aside) = offset(viewer, b)
  a_aside * b_aside < 0.0 and a_ahead * b_aside.abs() + b_ahead * a_aside.abs() < 0.0
}

// The model knows nothing of planes. A point of the beam is eye + s * corner + u * across + v * up,
// with 0 < u, v < s, so meeting a block is a system of inequalities in s, u and v.
pub fn meets(eye: Vector, panel: Panel, stretch: Stretch, solid: Block) -> Bool {
  var rows: List<Row> = [[0, 1, 0, 0, 1], [0, 0, 1, 0, 1], [1, -1, 0, 0, 1], [1, 0, -1, 0, 1]]
  rows.push(if stretch is :in_front { [-1, 0, 0, 1, 1] } else { [1, 0, 0, -1, 1] })
  for (from, s, u, v, low, high) in [
    (eye.x, panel.start.x - eye.x, panel.end.x - panel.start.x, 0, solid.low.x, solid.high.x),
    (eye.y, panel.start.y - eye.y, panel.end.y - panel.start.y, 0, solid.low.y, solid.high.y),
    (eye.z, panel.bottom - eye.z, 0, panel.top - panel.bottom, solid.low.z, solid.high.z),
  ] {
    margin = if low == high { 0 } else { 1 }  // A point can be on a flat block, but not within it.
    rows.push([s, u, v, from - low, margin])
    rows.push([-s, -u, -v, high - from, margin])
  }

  eliminate(eliminate(eliminate(rows, 2), 1), 0).all(row => row[3] > 0 or row[3..] == [0, 0])
}

// [a, b, c, d, margin] says that as + bu + cv + d is above 0. With no margin, it may also be 0.
type Row = [Int; 5]

// One step of Fourier-Motzkin elimination.
fn eliminate(rows: [Row], unknown: Int) -> List<Row> {
  var rest = rows.filter(row => row[unknown] == 0)
  for lower in rows.filter(row => row[unknown] > 0) {
    for upper in rows.filter(row => row[unknown] < 0) {
      var sum = [0; 5]
      for i in 0..5 {
        sum[i] = upper[i] * lower[unknown] - lower[i] * upper[unknown]
      }

      rest.push(sum)
    }
  }

  rest
}
