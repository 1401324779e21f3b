// What one person can see of another, or of the board. Each direction is a view of its own.
import ./geometry { Beam }
import ./scene { Blocker, Person, Scene, Who, wall_panel }

pub type Target = face | hands | board

pub type Problem = | hidden(Target, Blocker)

// All that spoils a view, and not just the first thing found.
pub data View { problems: List<Problem> }

pub fn View.is_clear(self) -> Bool { @problems.is_empty() }

// The viewer's view of the signer's face and hands.
pub fn of_signer(scene: Scene, viewer: Person, signer: Person) -> View {
  require viewer.spot != signer.spot

  face = Beam(viewer.eye(), signer.face_toward(viewer.spot))
  hands = Beam(viewer.eye(), signer.hands_toward(viewer.spot))
  var view = View { problems: [] }
  view.note_blockers(scene, :face, face, [viewer.who, signer.who])
  view.note_blockers(scene, :hands, hands, [viewer.who, signer.who])
  view
}

// The viewer's view of the whole board.
pub fn of_board(scene: Scene, viewer: Person) -> View {
  board = wall_panel(scene.plan.room, scene.plan.board.on)
  beam = Beam(viewer.eye(), board)
  var view = View { problems: [] }
  view.note_blockers(scene, :board, beam, [viewer.who])
  view
}

// The people at the `ends` of a view aren't in its way.
fn View.note_blockers(edit self, scene: Scene, target: Target, beam: Beam, ends: [Who]) {
  for solid in scene.solids {
    if solid.blocker is :person(who) and ends.has(who) { continue }
    if beam.meets(:in_front, solid.block) { @problems.push_unique(:hidden(target, solid.blocker)) }
  }
}
