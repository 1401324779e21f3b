// Exact geometry in whole centimetres. A view is tested as a solid shape and not as a few sample
// lines, so even a thin pole can't slip through unnoticed.

pub module

part proofs/geometry

pub data Vector { x: Int, y: Int, z: Int }

// A box whose sides are parallel to the walls. `low` and `high` are opposite corners. It may be
// flat in x or in y, as a window is.
pub data Block { low: Vector, high: Vector }

// A place on the floor.
pub data Spot { x: Int, y: Int }

// An upright rectangle that someone looks at, such as a face or the board.
pub data Panel { start: Spot, end: Spot, bottom: Int, top: Int }

// All the lines from an eye through a panel. The rays lead from the eye to the panel's corners.
// `sides` are its left and right, which are kept because they rule out most blocks.
pub type Beam { eye: Vector, rays: [Vector; 4], sides: [Bound; 2] }
  claim @sides[0].holds_for(@rays) and @sides[1].holds_for(@rays)

// No corner of a panel is less than `least` along `axis` from the eye.
data Bound { axis: Vector, least: Int }

// A panel cuts its beam in two: what's in front can hide it, and what's behind is its background.
pub type Stretch = in_front | behind

const rightward = Vector { x: 1, y: 0, z: 0 }
const backward = Vector { x: 0, y: 1, z: 0 }
const up = Vector { x: 0, y: 0, z: 1 }

pub fn Spot.at_height(self, z: Int) -> Vector { Vector { x: @x, y: @y, z } }

// The distance along the floor. It's rounded up, so it's within a limit only if the exact one is.
pub fn Spot.distance_to(self, other: Spot) -> Int {
  squared = (other.x - @x) * (other.x - @x) + (other.y - @y) * (other.y - @y)
  root = squared.isqrt()
  if root * root == squared { root } else { root + 1 }
}

// How far someone here who faces one way has to turn to face `other`, to the nearest degree. It's
// from -180 to 179, and positive for a turn to the right.
pub fn Spot.turn_to(self, facing: Int, other: Spot) -> Int {
  degrees = F64(other.x - @x).atan2(F64(@y - other.y)).to_degrees()
  bearing = degrees.round().to_int() else panic("an angle is finite")
  (bearing - facing + 180).floor_mod(360) - 180
}

// Whether, seen from here, `first` is to the left of `second`.
pub fn Spot.has_on_left(self, first: Spot, second: Spot) -> Bool {
  (first.x - @x) * (second.y - @y) > (first.y - @y) * (second.x - @x)
}

pub fn Block.mirrored_at_x(self, x: Int) -> Block {
  Block { low: Vector { ..@low, x: 2 * x - @high.x }, high: Vector { ..@high, x: 2 * x - @low.x } }
}

pub fn Block.mirrored_at_y(self, y: Int) -> Block {
  Block { low: Vector { ..@low, y: 2 * y - @high.y }, high: Vector { ..@high, y: 2 * y - @low.y } }
}

fn Vector.minus(self, other: Vector) -> Vector {
  Vector { x: @x - other.x, y: @y - other.y, z: @z - other.z }
}

fn Vector.dot(self, other: Vector) -> Int { @x * other.x + @y * other.y + @z * other.z }

fn Vector.cross(self, other: Vector) -> Vector {
  Vector {
    x: @y * other.z - @z * other.y,
    y: @z * other.x - @x * other.z,
    z: @x * other.y - @y * other.x,
  }
}

pub fn Beam.new(eye: Vector, panel: Panel) -> Beam {
  claim result.eye == eye
  claim result.leads_to(0, panel.start, panel.bottom)
    and result.leads_to(1, panel.end, panel.bottom)
  claim result.leads_to(2, panel.start, panel.top) and result.leads_to(3, panel.end, panel.top)

  rays = [
    panel.start.at_height(panel.bottom).minus(eye),
    panel.end.at_height(panel.bottom).minus(eye),
    panel.start.at_height(panel.top).minus(eye),
    panel.end.at_height(panel.top).minus(eye),
  ]
  (left, right) = if rays[0].cross(rays[1]).z > 0 { (rays[0], rays[1]) } else { (rays[1], rays[0]) }
  Beam { eye, rays, sides: [Bound(rays, up.cross(left)), Bound(rays, right.cross(up))] }
}

spec fn Beam.leads_to(self, at: Size, spot: Spot, height: Int) -> Bool {
  ray = @rays.get(at) else return false
  @eye.x + ray.x == spot.x and @eye.y + ray.y == spot.y and @eye.z + ray.z == height
}

fn Bound.new(rays: [Vector; 4], axis: Vector) -> Bound {
  claim result.holds_for(rays)

  lower_corners = min(axis.dot(rays[0]), axis.dot(rays[1]))
  upper_corners = min(axis.dot(rays[2]), axis.dot(rays[3]))
  Bound { axis, least: min(lower_corners, upper_corners) }
}

// The point that's reached from the eye by going a / whole along a beam's first ray, b / whole
// along its second, and so on. If the four shares add up to the whole, it's on the panel.
spec data Point { a: Int, b: Int, c: Int, d: Int, whole: Int }

spec fn Point.is_in(self, stretch: Stretch) -> Bool {
  shares = @a + @b + @c + @d
  @a >= 0
    and @b >= 0
    and @c >= 0
    and @d >= 0
    and @whole > 0
    and if stretch is :in_front { shares < @whole } else { shares > @whole }
}

spec fn Point.mix(self, a: Int, b: Int, c: Int, d: Int) -> Int { @a * a + @b * b + @c * c + @d * d }

spec fn Point.is_inside(self, beam: Beam, block: Block) -> Bool {
  (eye, rays) = (beam.eye, beam.rays)
  x = @mix(rays[0].x, rays[1].x, rays[2].x, rays[3].x)
  y = @mix(rays[0].y, rays[1].y, rays[2].y, rays[3].y)
  z = @mix(rays[0].z, rays[1].z, rays[2].z, rays[3].z)
  within_x = (block.low.x - eye.x) * @whole < x < (block.high.x - eye.x) * @whole
  within_y = (block.low.y - eye.y) * @whole < y < (block.high.y - eye.y) * @whole
  within_z = (block.low.z - eye.z) * @whole < z < (block.high.z - eye.z) * @whole

  // A line is inside a flat block where it crosses it, but not if it runs along it.
  crosses_x = block.low.x == block.high.x and x == (block.low.x - eye.x) * @whole and x != 0
  crosses_y = block.low.y == block.high.y and y == (block.low.y - eye.y) * @whole and y != 0
  within_z and ((within_x and within_y) or (crosses_x and within_y) or (within_x and crosses_y))
}

// No point of this stretch of the beam is inside the block.
pub spec fn Beam.misses(self, stretch: Stretch, block: Block) -> Bool {
  every point: Point { not (point.is_in(stretch) and point.is_inside(self, block)) }
}

// Whether this stretch of the beam passes through the block. Only touching it doesn't count.
pub inline fn Beam.meets(self, stretch: Stretch, block: Block) -> Bool {
  claim result or @misses(stretch, block)

  not @is_past(stretch, block, @sides[0])
    and not @is_past(stretch, block, @sides[1])
    and not @is_apart_from(stretch, block)
}

// Two convex shapes are apart exactly if a plane fits between them, and then there is such a plane
// that's parallel to two of their edges (the separating axis theorem).
fn Beam.is_apart_from(self, stretch: Stretch, block: Block) -> Bool {
  claim if result { @misses(stretch, block) }

  across = @rays[1].minus(@rays[0])
  edges = [across, @rays[0], up, rightward, backward, @rays[1], @rays[2], @rays[3]]
  for first in 0..edges.size {
    for second in 0..edges.size {
      if @is_past(stretch, block, Bound(@rays, edges[first].cross(edges[second]))) { return true }
    }
  }

  false
}

// Whether, along the bound's axis, the stretch begins only where the block has ended.
inline fn Beam.is_past(self, stretch: Stretch, block: Block, bound: Bound) -> Bool {
  proved require bound.holds_for(@rays)

  claim if result { @misses(stretch, block) } by { bound_separates(self, stretch, block, bound) }

  block_end = bound.axis.dot(block.farthest_corner(bound.axis).minus(@eye))
  is_rest_past = match stretch {
    :in_front => block_end <= 0
    :behind => bound.least >= 0
  }

  block_end <= bound.least and is_rest_past and bound.axis != Vector { x: 0, y: 0, z: 0 }
}

fn Block.farthest_corner(self, axis: Vector) -> Vector {
  Vector {
    x: if axis.x > 0 { @high.x } else { @low.x },
    y: if axis.y > 0 { @high.y } else { @low.y },
    z: if axis.z > 0 { @high.z } else { @low.z },
  }
}
