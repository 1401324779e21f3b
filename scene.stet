// A classroom as shapes: where each eye is, what it looks at and what can get in the way.

pub module

import ./classroom { Classroom, body_width }
import ./geometry { Block, Panel, Spot, Vector }
import ./plan { Direction, Extent, Length, Obstacle, Plan, Room, Seat, Turn, Wall, WallArea }

part scene_rules

// A newcomer is the imagined pupil for whom an empty seat is graded.
pub type Who = teacher | pupil(Size) | newcomer

// Only a Scene makes one, so every person is somewhere in a checked plan.
pub type Person {
  pub readonly who: Who,
  pub readonly spot: Spot,
  pub readonly eye_height: Extent,
  pub readonly facing: Direction,
  pub readonly max_distance: Extent,
  pub readonly max_turn: Turn,
}
  claim 0 <= @spot.x <= 100_000 and 0 <= @spot.y <= 100_000

// Obstacles and pupils are numbered by their positions in the plan.
pub type Blocker = obstacle(Size) | person(Who)

// A person is two solids, a head and a body, so that others can see over their shoulders.
pub data Solid { blocker: Blocker, block: Block }

pub type Scene {
  pub readonly plan: Frozen<Plan>,
  pub readonly teacher: Person,
  pub readonly pupils: List<Person>,
  pub readonly solids: List<Solid>,
}
  claim @teacher.is_teacher_of(@plan)
  claim @pupils.size == @plan.pupils.size
    and every at, pupil in @pupils { pupil.is_pupil_of(@plan, at) }

  // Nothing and nobody is left out of the solids.
  claim every at, obstacle in @plan.obstacles {
    @solids.has(Solid { blocker: :obstacle(at), block: obstacle_shape(@plan.room, obstacle) })
  }
  claim @teacher.is_among(@solids)
  claim every pupil in @pupils { pupil.is_among(@solids) }

// These sizes are in centimetres. A rise or a drop is measured from the eyes.
const head_width = 16
const head_rise = 12
const face_rise = 6
const face_drop = 12

table Build | shoulder_drop: Int | hands_drop: Int | hands_width: Int {
  child     | 18                 | 30              | 40
  adult     | 22                 | 45              | 60
}

pub fn Scene.new(classroom: Classroom) -> Scene {
  claim result.shows(classroom)

  plan = classroom.plan
  teacher = Person {
    who: :teacher,
    spot: Spot { x: plan.teacher.x, y: plan.teacher.y },
    eye_height: plan.teacher.eye_height,
    facing: 180,
    max_distance: plan.limits.max_distance,
    max_turn: 180,  // The teacher isn't tied to a seat, and can face anyone.
  }

  pupils = List.filled_by(plan.pupils.size, pupil => seated_pupil(classroom, pupil))
  obstacles = List.filled_by(plan.obstacles.size, at => {
    Solid { blocker: :obstacle(at), block: obstacle_block(plan.room, plan.obstacles[at]) }
  })

  Scene { plan, teacher, pupils, solids: obstacles + solids_of([teacher]) + solids_of(pupils) }
}

// Someone whose shoulders aren't above the floor has no body to block a view.
fn solids_of(people: [Person]) -> List<Solid> {
  claim every person in people { person.is_among(result) }

  with_bodies = people.filter(person => person.shoulder_height() > 0)
  people.map(person => person.head()) + with_bodies.map(person => person.body())
}

fn seated_pupil(classroom: Classroom, at: Size) -> Person {
  pupil = classroom.plan.pupils[at]
  seat = classroom.plan.seats[classroom.seating.seat_of[at]]
  Person {
    who: :pupil(at),
    spot: Spot { x: seat.x, y: seat.y },
    eye_height: pupil.eye_height,
    facing: seat.facing,
    max_distance: pupil.max_distance else classroom.plan.limits.max_distance,
    max_turn: pupil.max_turn else classroom.plan.limits.max_turn,
  }
}

// Someone as short as the shortest pupil, who joins the class in this seat.
pub fn Scene.newcomer(self, seat: Seat) -> Person {
  claim result.is_newcomer_to(@plan) and result.is_in(seat)

  shortest = @pupils.min_by(pupil => pupil.eye_height) else panic("a classroom has a pupil")
  Person {
    who: :newcomer,
    spot: Spot { x: seat.x, y: seat.y },
    eye_height: shortest.eye_height,
    facing: seat.facing,
    max_distance: @plan.limits.max_distance,
    max_turn: @plan.limits.max_turn,
  }
}

pub fn Scene.classmates_of(self, person: Person) -> List<Person> {
  @pupils.filter(pupil => pupil.who != person.who)
}

pub fn Person.eye(self) -> Vector {
  claim result == Vector { x: @spot.x, y: @spot.y, z: @eye_height }

  @spot.at_height(@eye_height)
}

pub fn Person.face_toward(self, viewer: Spot) -> Panel {
  claim result.bottom == @eye_height - 12 and result.top == @eye_height + 6
  claim is_square_on(result, @spot, viewer, 16)

  panel_toward(@spot, viewer, head_width, @eye_height - face_drop, @eye_height + face_rise)
}

// The space below the chin in which most signs are made.
pub fn Person.hands_toward(self, viewer: Spot) -> Panel {
  claim result.top == @eye_height - 12
  claim result.bottom == @eye_height - if @who is :teacher { 45 } else { 30 }
  claim is_square_on(result, @spot, viewer, if @who is :teacher { 60 } else { 40 })

  bottom = @eye_height - @build().hands_drop
  panel_toward(@spot, viewer, @build().hands_width, bottom, @eye_height - face_drop)
}

fn Person.build(self) -> Build {
  if @who is :teacher { :adult } else { :child }
}

fn Person.shoulder_height(self) -> Int { @eye_height - @build().shoulder_drop }

fn Person.head(self) -> Solid {
  block = block_around(@spot, head_width, head_width, @shoulder_height(), @eye_height + head_rise)
  Solid { blocker: :person(@who), block }
}

fn Person.body(self) -> Solid {
  block = block_around(@spot, body_width, body_width, 0, @shoulder_height())
  Solid { blocker: :person(@who), block }
}

// A panel around `centre` that's square on to the viewer, to the nearest centimetre.
fn panel_toward(centre: Spot, viewer: Spot, width: Int, bottom: Int, top: Int) -> Panel {
  require viewer != centre

  claim is_square_on(result, centre, viewer, width)

  (x_apart, y_apart) = (viewer.x - centre.x, viewer.y - centre.y)
  squared = x_apart * x_apart + y_apart * y_apart
  x = divide_by_root(width * y_apart, 4 * squared)
  y = divide_by_root(-width * x_apart, 4 * squared)
  start = Spot { x: centre.x - x, y: centre.y - y }
  Panel { start, end: Spot { x: centre.x + x, y: centre.y + y }, bottom, top }
}

// The whole number that's nearest to `number` divided by the square root of `square`.
fn divide_by_root(number: Int, square: Int) -> Int {
  require square > 0

  claim is_nearest(result, number, square)

  doubled = (4 * number * number / square).isqrt()
  rounded = (doubled + 1) / 2
  if number < 0 { -rounded } else { rounded }
}

fn obstacle_block(room: Room, obstacle: Obstacle) -> Block {
  centre = Spot { x: obstacle.x, y: obstacle.y }
  top = obstacle.top else room.height
  block_around(centre, obstacle.width, obstacle.depth, obstacle.bottom, top)
}

// An odd width or depth is rounded up, so that the block is never smaller than the real thing.
fn block_around(centre: Spot, width: Int, depth: Int, bottom: Int, top: Int) -> Block {
  Block {
    low: Vector { x: centre.x - width.ceil_div(2), y: centre.y - depth.ceil_div(2), z: bottom },
    high: Vector { x: centre.x + width.ceil_div(2), y: centre.y + depth.ceil_div(2), z: top },
  }
}

pub fn wall_panel(room: Room, area: WallArea) -> Panel {
  claim result.start == on_wall(room, area.wall, area.from) and result.bottom == area.bottom
  claim result.end == on_wall(room, area.wall, area.to) and result.top == area.top

  (start, end) = match area.wall {
    :front => (Spot { x: area.from, y: 0 }, Spot { x: area.to, y: 0 })
    :back => (Spot { x: area.from, y: room.depth }, Spot { x: area.to, y: room.depth })
    :left => (Spot { x: 0, y: area.from }, Spot { x: 0, y: area.to })
    :right => (Spot { x: room.width, y: area.from }, Spot { x: room.width, y: area.to })
  }

  Panel { start, end, bottom: area.bottom, top: area.top }
}

// A window's glass, as a flat block in its wall.
pub fn pane(room: Room, area: WallArea) -> Block {
  claim is_pane_of(result, room, area)

  panel = wall_panel(room, area)
  Block { low: panel.start.at_height(area.bottom), high: panel.end.at_height(area.top) }
}

// Where a block would seem to be, if this wall were a mirror.
pub fn reflection(room: Room, wall: Wall, block: Block) -> Block {
  claim is_mirror_image(result, room, wall, block)

  match wall {
    :front => block.mirrored_at_y(0)
    :back => block.mirrored_at_y(room.depth)
    :left => block.mirrored_at_x(0)
    :right => block.mirrored_at_x(room.width)
  }
}
