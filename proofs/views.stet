// Why it's enough for a view to test the scene's solids, and the two ends of the board.
part of views

spec fn misses_solids(scene: Scene, beam: Beam, ends: [Who]) -> Bool {
  every solid in scene.solids {
    (solid.blocker is :person(who) and ends.has(who)) or beam.misses(:in_front, solid.block)
  }
}

proof fn solids_suffice(scene: Scene, beam: Beam, ends: [Who]) {
  claim if misses_solids(scene, beam, ends) { passes_everything(scene, beam, ends) }
}

proof fn ends_are_farthest(viewer: Person, room: Room, area: WallArea) {
  spec start = on_wall(room, area.wall, area.from)
  spec end = on_wall(room, area.wall, area.to)

  claim if is_near(viewer, start) and is_near(viewer, end) {
    every along in area.from..=area.to { is_near(viewer, on_wall(room, area.wall, along)) }
  }

  level = if area.wall is :front | :back { viewer.spot.x } else { viewer.spot.y }
  if is_near(viewer, start) and is_near(viewer, end) {
    prove every along in area.from..=area.to {
      is_near(viewer, on_wall(room, area.wall, along))
    } by {
      square_is_largest_at_an_end(area.from - level, along - level, area.to - level)
    }
  }
}

proof fn square_is_largest_at_an_end(low: Int, middle: Int, high: Int) {
  require low <= middle <= high

  claim middle * middle <= low * low or middle * middle <= high * high
}
