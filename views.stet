// What one person can see of another, or of the board. Each direction is a view of its own.

pub module

import ./geometry { Beam, Spot }
import ./plan { Plan, Room, WallArea, Window }
import ./scene {
  Blocker, Person, Scene, Solid, Who, obstacle_shape, on_wall, pane, reflection, wall_panel,
}

part proofs/views

pub type Target = face | hands | board

pub type Problem =
  | hidden(Target, Blocker)
  | glare(Target, window: Size)
  | too_far(distance: Int, limit: Int)
  | too_much_turn(turn: Int, limit: Int)
  | faces_away

// Signing can be read from the side, but not from any farther round.
const side_on_degrees = 90

// All that spoils a view, and not just the first thing found.
pub data View { problems: List<Problem> }

pub fn View.is_clear(self) -> Bool { @problems.is_empty() }

// The viewer's view of the signer's face and hands.
pub fn of_signer(scene: Scene, viewer: Person, signer: Person) -> View {
  require viewer.spot != signer.spot

  // A view that isn't clear always has a reason named, and a clear one has none.
  claim if sees(scene, viewer, signer) returns can_see { result.is_clear() == can_see }

  face = Beam(viewer.eye(), signer.face_toward(viewer.spot))
  hands = Beam(viewer.eye(), signer.hands_toward(viewer.spot))
  ends = [viewer.who, signer.who]
  var view = View { problems: [] }
  view.note_blockers(scene, :face, face, ends)
  view.note_blockers(scene, :hands, hands, ends)
  view.note_windows_behind(scene, :face, face)
  view.note_windows_behind(scene, :hands, hands)
  prove view.is_clear() == (is_unspoiled(scene, face, ends) and is_unspoiled(scene, hands, ends))
  view.note_limits(viewer, signer.spot, signer.spot)
  if faces_away(signer, viewer.spot) { view.problems.push(:faces_away) }
  view
}

// Whether the viewer can follow the signer. Unlike `of_signer`, this stops at the first problem.
pub fn sees(scene: Scene, viewer: Person, signer: Person) -> Bool {
  require viewer.spot != signer.spot

  spec face = Beam(viewer.eye(), signer.face_toward(viewer.spot))
  spec hands = Beam(viewer.eye(), signer.hands_toward(viewer.spot))
  spec x_apart = signer.spot.x - viewer.spot.x
  spec y_apart = signer.spot.y - viewer.spot.y

  claim if result {
    is_open(scene, face, viewer, signer) and is_open(scene, hands, viewer, signer)
  }

  claim if result { passes_everything(scene, face, [viewer.who, signer.who]) }
  claim if result { passes_everything(scene, hands, [viewer.who, signer.who]) }

  claim if result {
    x_apart * x_apart + y_apart * y_apart <= viewer.max_distance * viewer.max_distance
  }

  claim if result {
    viewer.spot.turn_to(viewer.facing, signer.spot).abs() <= viewer.max_turn
  }

  // The signer can turn at least side on.
  claim if result {
    signer.spot.turn_to(signer.facing, viewer.spot).abs() - signer.max_turn <= 90
  }

  ends = [viewer.who, signer.who]
  is_within_limits(viewer, signer.spot)
    and not faces_away(signer, viewer.spot)
    and is_unspoiled(scene, Beam(viewer.eye(), signer.hands_toward(viewer.spot)), ends)
    and is_unspoiled(scene, Beam(viewer.eye(), signer.face_toward(viewer.spot)), ends)
}

// Nothing and nobody else is in front of the signer, and no bright window is behind them.
spec fn is_open(scene: Scene, beam: Beam, viewer: Person, signer: Person) -> Bool {
  nothing_in_front = every solid in scene.solids {
    solid.blocker == :person(viewer.who)
      or solid.blocker == :person(signer.who)
      or beam.misses(:in_front, solid.block)
  }

  nothing_in_front and has_no_light_behind(scene.plan, beam)
}

spec fn has_no_light_behind(plan: Plan, beam: Beam) -> Bool {
  every window in plan.windows {
    if window.bright { beam.misses(:behind, pane(plan.room, window.on)) }
  }
}

// The beam reaches its panel without entering any of the plan's obstacles, or the head or body of
// anyone but those at its ends.
spec fn passes_everything(scene: Scene, beam: Beam, ends: [Who]) -> Bool {
  passes_obstacles = every obstacle in scene.plan.obstacles {
    beam.misses(:in_front, obstacle_shape(scene.plan.room, obstacle))
  }

  passes_obstacles
    and (ends.has(:teacher) or passes(beam, scene.teacher))
    and every pupil in scene.pupils { ends.has(pupil.who) or passes(beam, pupil) }
}

spec fn passes(beam: Beam, person: Person) -> Bool {
  beam.misses(:in_front, person.head_shape())
    and if person.has_body() { beam.misses(:in_front, person.body_shape()) }
}

// The viewer's view of the whole board.
pub fn of_board(scene: Scene, viewer: Person) -> View {
  spec room = scene.plan.room
  spec area = scene.plan.board.on
  spec sight = Beam(viewer.eye(), wall_panel(room, area))

  claim if result.is_clear() { passes_everything(scene, sight, [viewer.who]) }
  claim if result.is_clear() and scene.plan.board.shiny { reflects_no_window(scene.plan, sight) }

  // Every centimetre of it is near enough.
  claim if result.is_clear() {
    every along in area.from..=area.to { is_near(viewer, on_wall(room, area.wall, along)) }
  }

  claim if result.is_clear() {
    can_sweep(viewer, on_wall(room, area.wall, area.from), on_wall(room, area.wall, area.to))
  }

  board = wall_panel(scene.plan.room, scene.plan.board.on)
  beam = Beam(viewer.eye(), board)
  var view = View { problems: [] }
  view.note_blockers(scene, :board, beam, [viewer.who])
  proof solids_suffice(scene, beam, [viewer.who])
  if scene.plan.board.shiny { view.note_reflected_windows(scene, beam) }
  view.note_limits(viewer, board.start, board.end)
  proof ends_are_farthest(viewer, room, area)
  view
}

spec fn reflects_no_window(plan: Plan, beam: Beam) -> Bool {
  every window in plan.windows {
    if window.bright {
      beam.misses(:behind, reflection(plan.room, plan.board.on.wall, pane(plan.room, window.on)))
    }
  }
}

spec fn is_near(viewer: Person, spot: Spot) -> Bool {
  (x_apart, y_apart) = (spot.x - viewer.spot.x, spot.y - viewer.spot.y)
  x_apart * x_apart + y_apart * y_apart <= viewer.max_distance * viewer.max_distance
}

// The viewer can turn to both spots, and go rightward from the left one to the other without
// passing their limit.
spec fn can_sweep(viewer: Person, start: Spot, end: Spot) -> Bool {
  to_start = viewer.spot.turn_to(viewer.facing, start)
  to_end = viewer.spot.turn_to(viewer.facing, end)
  stays_in_front = if viewer.spot.has_on_left(start, end) {
    to_start <= to_end
  } else {
    to_end <= to_start
  }

  to_start.abs() <= viewer.max_turn
    and to_end.abs() <= viewer.max_turn
    and (stays_in_front or viewer.max_turn == 180)
}

fn is_unspoiled(scene: Scene, beam: Beam, ends: [Who]) -> Bool {
  claim if result {
    misses_solids(scene, beam, ends) and has_no_light_behind(scene.plan, beam)
  }

  claim if result { passes_everything(scene, beam, ends) }

  not scene.solids.any(solid => hides(solid, beam, ends))
    and not scene.plan.windows.any(window => glares(scene.plan.room, window, beam))
}

// The people at the `ends` of a view aren't in its way.
inline fn hides(solid: Solid, beam: Beam, ends: [Who]) -> Bool {
  not (solid.blocker is :person(who) and ends.has(who)) and beam.meets(:in_front, solid.block)
}

fn glares(room: Room, window: Window, beam: Beam) -> Bool {
  window.bright and beam.meets(:behind, pane(room, window.on))
}

fn View.note_blockers(edit self, scene: Scene, target: Target, beam: Beam, ends: [Who]) {
  claim @is_clear()
    == ((old self).is_clear() and not scene.solids.any(solid => hides(solid, beam, ends)))
  claim if @is_clear() { misses_solids(scene, beam, ends) }

  for solid in scene.solids {
    if hides(solid, beam, ends) { @problems.push_unique(:hidden(target, solid.blocker)) }
  }
}

fn View.note_windows_behind(edit self, scene: Scene, target: Target, beam: Beam) {
  spec is_dazzled = scene.plan.windows.any(window => glares(scene.plan.room, window, beam))

  claim @is_clear() == ((old self).is_clear() and not is_dazzled)

  for at, window in scene.plan.windows {
    if glares(scene.plan.room, window, beam) { @problems.push(:glare(target, at)) }
  }
}

// A window shines in the board if its mirror image is behind the board.
fn View.note_reflected_windows(edit self, scene: Scene, beam: Beam) {
  claim if @is_clear() {
    (old self).is_clear() and reflects_no_window(scene.plan, beam)
  }

  room = scene.plan.room
  for at, window in scene.plan.windows {
    image = reflection(room, scene.plan.board.on.wall, pane(room, window.on))
    if window.bright and beam.meets(:behind, image) { @problems.push(:glare(:board, at)) }
  }
}

fn is_within_limits(viewer: Person, spot: Spot) -> Bool {
  claim result
    == (is_near(viewer, spot) and viewer.spot.turn_to(viewer.facing, spot).abs() <= viewer.max_turn)

  viewer.spot.distance_to(spot) <= viewer.max_distance
    and viewer.spot.turn_to(viewer.facing, spot).abs() <= viewer.max_turn
}

// The viewer has to be able to look at everything from `start` to `end`.
fn View.note_limits(edit self, viewer: Person, start: Spot, end: Spot) {
  claim if start == end {
    @is_clear() == ((old self).is_clear() and is_within_limits(viewer, start))
  }

  claim if @is_clear() { (old self).is_clear() and can_sweep(viewer, start, end) }
  claim if @is_clear() { is_near(viewer, start) and is_near(viewer, end) }

  distance = max(viewer.spot.distance_to(start), viewer.spot.distance_to(end))
  if distance > viewer.max_distance { @problems.push(:too_far(distance, viewer.max_distance)) }

  turn = widest_turn(viewer, start, end)
  if turn > viewer.max_turn { @problems.push(:too_much_turn(turn, viewer.max_turn)) }
}

fn widest_turn(viewer: Person, start: Spot, end: Spot) -> Int {
  // Turns are rounded, so two that are 180 degrees apart can't say which end is on the left.
  (left, right) = if viewer.spot.has_on_left(start, end) { (start, end) } else { (end, start) }
  to_left = viewer.spot.turn_to(viewer.facing, left)
  to_right = viewer.spot.turn_to(viewer.facing, right)
  crosses_straight_behind = to_left > to_right
  if crosses_straight_behind { 180 } else { max(to_left.abs(), to_right.abs()) }
}

// Whether the signer's back is to the viewer, even once they've turned as far as they can.
fn faces_away(signer: Person, viewer: Spot) -> Bool {
  signer.spot.turn_to(signer.facing, viewer).abs() > signer.max_turn + side_on_degrees
}
