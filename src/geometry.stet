// Exact geometry in whole centimetres. A view is tested as a solid shape and not as a few sample
// lines, so even a thin pole can't slip through unnoticed.

pub data Vector { x: Int, y: Int, z: Int }

// A box whose sides are parallel to the walls. `low` and `high` are opposite corners.
pub data Block { low: Vector, high: Vector }

// A place on the floor.
pub data Spot { x: Int, y: Int }

// An upright rectangle that someone looks at, such as a face or the board.
pub data Panel { start: Spot, end: Spot, bottom: Int, top: Int }

// All the lines from an eye through a panel. The rays lead from the eye to the panel's corners.
pub data Beam { eye: Vector, rays: [Vector; 4] }

// A panel cuts its beam in two: what's in front can hide it, and what's behind is its background.
pub type Stretch = in_front | behind

pub fn Spot.at_height(self, z: Int) -> Vector { Vector { x: @x, y: @y, z } }

// The distance along the floor. It's rounded up, so it's within a limit only if the exact one is.
pub fn Spot.distance_to(self, other: Spot) -> Int {
  squared = (other.x - @x) * (other.x - @x) + (other.y - @y) * (other.y - @y)
  root = squared.isqrt()
  if root * root == squared { root } else { root + 1 }
}

// How far someone here who faces one way has to turn to face `other`, to the nearest degree. It's
// from -180 to 179, and positive for a turn to the right.
pub fn Spot.turn_to(self, facing: Int, other: Spot) -> Int {
  degrees = F64(other.x - @x).atan2(F64(@y - other.y)).to_degrees()
  bearing = degrees.round().to_int() else panic("an angle is finite")
  (bearing - facing + 180).floor_mod(360) - 180
}

pub fn Block.mirrored_at_x(self, x: Int) -> Block {
  Block { low: Vector { ..@low, x: 2 * x - @high.x }, high: Vector { ..@high, x: 2 * x - @low.x } }
}

pub fn Block.mirrored_at_y(self, y: Int) -> Block {
  Block { low: Vector { ..@low, y: 2 * y - @high.y }, high: Vector { ..@high, y: 2 * y - @low.y } }
}

fn Vector.minus(self, other: Vector) -> Vector {
  Vector { x: @x - other.x, y: @y - other.y, z: @z - other.z }
}

fn Vector.dot(self, other: Vector) -> Int { @x * other.x + @y * other.y + @z * other.z }

fn Vector.cross(self, other: Vector) -> Vector {
  Vector {
    x: @y * other.z - @z * other.y,
    y: @z * other.x - @x * other.z,
    z: @x * other.y - @y * other.x,
  }
}

pub fn Beam.new(eye: Vector, panel: Panel) -> Beam {
  Beam {
    eye,
    rays: [
      panel.start.at_height(panel.bottom).minus(eye),
      panel.end.at_height(panel.bottom).minus(eye),
      panel.start.at_height(panel.top).minus(eye),
      panel.end.at_height(panel.top).minus(eye),
    ],
  }
}

// Whether this stretch of the beam passes through the block. Only touching it doesn't count.
//
// Two convex shapes are apart exactly if a plane fits between them, and then there is such a plane
// that's parallel to two of their edges (the separating axis theorem).
pub fn Beam.meets(self, stretch: Stretch, block: Block) -> Bool {
  edges = [
    Vector { x: 0, y: 0, z: 1 },
    @rays[0],
    @rays[1],
    Vector { x: 1, y: 0, z: 0 },
    Vector { x: 0, y: 1, z: 0 },
    @rays[1].minus(@rays[0]),
    @rays[2],
    @rays[3],
  ]
  for first in 0..edges.size {
    for second in first + 1..edges.size {
      if @is_past(stretch, block, edges[first].cross(edges[second])) { return false }
      if @is_past(stretch, block, edges[second].cross(edges[first])) { return false }
    }
  }

  true
}

// Whether, measured along `axis`, the stretch begins only where the block has ended.
fn Beam.is_past(self, stretch: Stretch, block: Block, axis: Vector) -> Bool {
  if axis.x == 0 and axis.y == 0 and axis.z == 0 { return false }
  block_end = axis.dot(block.farthest_corner(axis).minus(@eye))
  panel_start =
    min(min(axis.dot(@rays[0]), axis.dot(@rays[1])), min(axis.dot(@rays[2]), axis.dot(@rays[3])))
  match stretch {
    :in_front => block_end <= panel_start and block_end <= 0
    :behind => block_end <= panel_start and panel_start >= 0
  }
}

fn Block.farthest_corner(self, axis: Vector) -> Vector {
  Vector {
    x: if axis.x > 0 { @high.x } else { @low.x },
    y: if axis.y > 0 { @high.y } else { @low.y },
    z: if axis.z > 0 { @high.z } else { @low.z },
  }
}
