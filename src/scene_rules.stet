// What a scene's claims mean, in terms of the plan. The sizes are those of NOTES.md, and are
// written out again on purpose: if the claims shared the code's constants, one slip would change
// both.
part of scene

pub spec fn Person.is_teacher_of(self, plan: Plan) -> Bool {
  @who is :teacher
    and @spot == Spot { x: plan.teacher.x, y: plan.teacher.y }
    and @eye_height == plan.teacher.eye_height
    and @max_distance == plan.limits.max_distance
    and @max_turn == 180
}

pub spec fn Person.is_pupil_of(self, plan: Plan, at: Size) -> Bool {
  pupil = plan.pupils.get(at) else return false
  @who == :pupil(at)
    and @eye_height == pupil.eye_height
    and @max_distance == (pupil.max_distance else plan.limits.max_distance)
    and @max_turn == (pupil.max_turn else plan.limits.max_turn)
}

pub spec fn Person.is_newcomer_to(self, plan: Plan) -> Bool {
  @who is :newcomer
    and (every pupil in plan.pupils { @eye_height <= pupil.eye_height })
    and (any pupil in plan.pupils { @eye_height == pupil.eye_height })
    and @max_distance == plan.limits.max_distance
    and @max_turn == plan.limits.max_turn
}

pub spec fn Person.is_in(self, seat: Seat) -> Bool {
  @spot == Spot { x: seat.x, y: seat.y } and @facing == seat.facing
}

spec fn Person.is_among(self, solids: [Solid]) -> Bool {
  solids.has(Solid { blocker: :person(@who), block: @head_shape() })
    and if @has_body() {
      solids.has(Solid { blocker: :person(@who), block: @body_shape() })
    }
}

spec fn Person.shoulders(self) -> Int {
  @eye_height - if @who is :teacher { 22 } else { 18 }
}

pub spec fn Person.has_body(self) -> Bool { @shoulders() > 0 }

pub spec fn Person.head_shape(self) -> Block {
  Block {
    low: Vector { x: @spot.x - 8, y: @spot.y - 8, z: @shoulders() },
    high: Vector { x: @spot.x + 8, y: @spot.y + 8, z: @eye_height + 12 },
  }
}

pub spec fn Person.body_shape(self) -> Block {
  Block {
    low: Vector { x: @spot.x - 15, y: @spot.y - 15, z: 0 },
    high: Vector { x: @spot.x + 15, y: @spot.y + 15, z: @shoulders() },
  }
}

pub spec fn obstacle_shape(room: Room, obstacle: Obstacle) -> Block {
  (x, y) = ((obstacle.width + 1) / 2, (obstacle.depth + 1) / 2)
  Block {
    low: Vector { x: obstacle.x - x, y: obstacle.y - y, z: obstacle.bottom },
    high: Vector { x: obstacle.x + x, y: obstacle.y + y, z: obstacle.top else room.height },
  }
}
