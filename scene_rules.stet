// What a scene's claims mean, in terms of the plan. The sizes are those of NOTES.md, and are
// written out again on purpose: if the claims shared the code's constants, one slip would change
// both.
part of scene

// The scene has the classroom's plan, and each pupil is where they now sit.
pub spec fn Scene.shows(self, classroom: Classroom) -> Bool {
  @plan == classroom.plan and every pupil, seat in classroom.seating.seat_of {
    @pupils[pupil].is_in(classroom.plan.seats[seat])
  }
}

pub spec fn Person.is_teacher_of(self, plan: Plan) -> Bool {
  @who is :teacher
    and @spot == Spot { x: plan.teacher.x, y: plan.teacher.y }
    and @eye_height == plan.teacher.eye_height
    and @max_distance == plan.limits.max_distance
    and @max_turn == 180
}

pub spec fn Person.is_pupil_of(self, plan: Plan, at: Size) -> Bool {
  pupil = plan.pupils.get(at) else return false
  @who == :pupil(at)
    and @eye_height == pupil.eye_height
    and @max_distance == (pupil.max_distance else plan.limits.max_distance)
    and @max_turn == (pupil.max_turn else plan.limits.max_turn)
}

pub spec fn Person.is_newcomer_to(self, plan: Plan) -> Bool {
  @who is :newcomer
    and (every pupil in plan.pupils { @eye_height <= pupil.eye_height })
    and (any pupil in plan.pupils { @eye_height == pupil.eye_height })
    and @max_distance == plan.limits.max_distance
    and @max_turn == plan.limits.max_turn
}

pub spec fn Person.is_in(self, seat: Seat) -> Bool {
  @spot == Spot { x: seat.x, y: seat.y } and @facing == seat.facing
}

spec fn Person.is_among(self, solids: [Solid]) -> Bool {
  solids.has(Solid { blocker: :person(@who), block: @head_shape() })
    and if @has_body() {
      solids.has(Solid { blocker: :person(@who), block: @body_shape() })
    }
}

spec fn Person.shoulders(self) -> Int {
  @eye_height - if @who is :teacher { 22 } else { 18 }
}

pub spec fn Person.has_body(self) -> Bool { @shoulders() > 0 }

pub spec fn Person.head_shape(self) -> Block {
  Block {
    low: Vector { x: @spot.x - 8, y: @spot.y - 8, z: @shoulders() },
    high: Vector { x: @spot.x + 8, y: @spot.y + 8, z: @eye_height + 12 },
  }
}

pub spec fn Person.body_shape(self) -> Block {
  Block {
    low: Vector { x: @spot.x - 15, y: @spot.y - 15, z: 0 },
    high: Vector { x: @spot.x + 15, y: @spot.y + 15, z: @shoulders() },
  }
}

pub spec fn obstacle_shape(room: Room, obstacle: Obstacle) -> Block {
  (x, y) = ((obstacle.width + 1) / 2, (obstacle.depth + 1) / 2)
  Block {
    low: Vector { x: obstacle.x - x, y: obstacle.y - y, z: obstacle.bottom },
    high: Vector { x: obstacle.x + x, y: obstacle.y + y, z: obstacle.top else room.height },
  }
}

// Each end of the panel is half the width from the signer, at right angles to the viewer, to the
// nearest centimetre.
pub spec fn is_square_on(panel: Panel, signer: Spot, viewer: Spot, width: Int) -> Bool {
  (x, y) = (panel.end.x - signer.x, panel.end.y - signer.y)
  (x_apart, y_apart) = (viewer.x - signer.x, viewer.y - signer.y)
  squared = x_apart * x_apart + y_apart * y_apart
  panel.start.x == signer.x - x
    and panel.start.y == signer.y - y
    and is_nearest(x, width * y_apart, 4 * squared)
    and is_nearest(y, -width * x_apart, 4 * squared)
}

// `whole` is within a half of `number` divided by the square root of `square`.
spec fn is_nearest(whole: Int, number: Int, square: Int) -> Bool {
  (below, above) = (max(2 * whole.abs() - 1, 0), 2 * whole.abs() + 1)
  has_same_sign = if number < 0 { whole <= 0 } else { whole >= 0 }
  has_same_sign and below * below * square <= 4 * number * number < above * above * square
}

pub spec fn on_wall(room: Room, wall: Wall, along: Length) -> Spot {
  match wall {
    :front => Spot { x: along, y: 0 }
    :back => Spot { x: along, y: room.depth }
    :left => Spot { x: 0, y: along }
    :right => Spot { x: room.width, y: along }
  }
}

// Where a block begins and ends, measured along a wall, out from it into the room, and up.
spec data Spans { along: (Int, Int), out: (Int, Int), up: (Int, Int) }

spec fn spans(room: Room, wall: Wall, block: Block) -> Spans {
  (x, y) = ((block.low.x, block.high.x), (block.low.y, block.high.y))
  up = (block.low.z, block.high.z)
  match wall {
    :front => Spans { along: x, out: y, up }
    :back => Spans { along: x, out: (room.depth - y.1, room.depth - y.0), up }
    :left => Spans { along: y, out: x, up }
    :right => Spans { along: y, out: (room.width - x.1, room.width - x.0), up }
  }
}

pub spec fn is_pane_of(block: Block, room: Room, area: WallArea) -> Bool {
  spans(room, area.wall, block)
    == Spans { along: (area.from, area.to), out: (0, 0), up: (area.bottom, area.top) }
}

pub spec fn is_mirror_image(image: Block, room: Room, wall: Wall, block: Block) -> Bool {
  real = spans(room, wall, block)
  spans(room, wall, image) == Spans { ..real, out: (-real.out.1, -real.out.0) }
}
