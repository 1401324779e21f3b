// A room plan as a teacher writes it, in whole centimetres and degrees.
//
// For someone who faces the front wall, x is measured from the left wall and y from the front one.

pub module

import json { Json }

// Up to a kilometre, the products of three lengths that the geometry takes are exact.
pub type Length = Int where 0 <= it <= 100_000
pub type Extent = Int where 1 <= it <= 100_000

// 0 is toward the front wall, 90 the right, 180 the back and 270 the left.
pub type Direction = Int where 0 <= it <= 360

// How far someone can turn to either side.
pub type Turn = Int where 0 <= it <= 180
pub type Percent = Int where 0 <= it <= 100
pub type Name = Text where not it.is_blank(), "can't be blank"

pub data Plan {
  room: Room,
  limits: Limits,
  teacher: Teacher,
  board: Board,
  windows: List<Window> = [],
  obstacles: List<Obstacle> = [],
  seats: List<Seat>,
  pupils: List<Pupil>,
}

pub Plan is Json

pub data Room { width: Extent, depth: Extent, height: Extent }

pub data Limits {
  max_distance: Extent,
  max_turn: Turn,
  // The share of their classmates that a pupil has to see, to pass for discussion.
  classmates_percent: Percent = 75,
}

pub data Teacher { x: Length, y: Length, eye_height: Extent }

pub type Wall = front | back | left | right

// `from` and `to` are values of x on the front and back walls, and of y on the others.
pub data WallArea { wall: Wall, from: Length, to: Length, bottom: Length, top: Length }
  where from < to, "needs `from` to be less than `to`",
    bottom < top, "needs `bottom` to be less than `top`"

// A shiny board, such as a whiteboard, reflects windows.
pub data Board { on: WallArea, shiny: Bool = false }

// A window that's shuttered or curtained isn't bright.
pub data Window { name: Name, on: WallArea, bright: Bool = true }

// A pillar, a cupboard or a beam, with its centre at x and y. With no `top`, it reaches the
// ceiling.
pub data Obstacle {
  name: Name,
  x: Length,
  y: Length,
  width: Extent,
  depth: Extent,
  bottom: Length = 0,
  top: Extent? = none,
}

pub data Seat { name: Name, x: Length, y: Length, facing: Direction = 0 }

// A pupil's own limits replace those of the class.
pub data Pupil {
  name: Name,
  seat: Name,
  eye_height: Extent,
  max_distance: Extent? = none,
  max_turn: Turn? = none,
}

// An unknown field is refused, since a misspelled "obstacles" would let blocked seats pass.
pub fn Plan.from_json(source: [u8]) -> Plan fails json.Error { json.decode_strict<Plan>(source) }

pub fn Room.length_of(self, wall: Wall) -> Extent {
  match wall {
    :front | :back => @width
    :left | :right => @depth
  }
}
