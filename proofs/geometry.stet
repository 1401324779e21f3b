// Why a plane between a beam and a block shows that they share no point.
part of geometry

spec fn along(axis: Vector, x: Int, y: Int, z: Int) -> Int { axis.x * x + axis.y * y + axis.z * z }

spec fn Bound.of_ray(self, ray: Vector) -> Int { along(@axis, ray.x, ray.y, ray.z) }

spec fn Bound.holds_for(self, rays: [Vector; 4]) -> Bool {
  every at in 0..4 { @least <= @of_ray(rays[at]) }
}

spec fn far_end(slope: Int, low: Int, high: Int) -> Int {
  if slope > 0 { high } else { low }
}

// How far the block reaches from the eye, along the axis.
spec fn reach(block: Block, eye: Vector, axis: Vector) -> Int {
  along(
    axis,
    far_end(axis.x, block.low.x - eye.x, block.high.x - eye.x),
    far_end(axis.y, block.low.y - eye.y, block.high.y - eye.y),
    far_end(axis.z, block.low.z - eye.z, block.high.z - eye.z),
  )
}

// How far the point is from the eye along the axis, multiplied by its `whole`.
spec fn Point.height(self, rays: [Vector; 4], axis: Vector) -> Int {
  along(
    axis,
    @mix(rays[0].x, rays[1].x, rays[2].x, rays[3].x),
    @mix(rays[0].y, rays[1].y, rays[2].y, rays[3].y),
    @mix(rays[0].z, rays[1].z, rays[2].z, rays[3].z),
  )
}

spec fn Bound.begins_after(self, stretch: Stretch, end: Int) -> Bool {
  end <= @least and if stretch is :in_front { end <= 0 } else { @least >= 0 }
}

proof fn bound_separates(beam: Beam, stretch: Stretch, block: Block, bound: Bound) {
  require bound.holds_for(beam.rays), bound.axis != Vector { x: 0, y: 0, z: 0 }
  require bound.begins_after(stretch, reach(block, beam.eye, bound.axis))

  claim beam.misses(stretch, block)

  prove every point: Point {
    if point.is_in(stretch) { not point.is_inside(beam, block) }
  } by {
    stretch_is_above(beam.rays, stretch, bound, reach(block, beam.eye, bound.axis), point)
    block_is_below(beam, block, bound.axis, point)
  }
}

proof fn stretch_is_above(
  rays: [Vector; 4],
  stretch: Stretch,
  bound: Bound,
  end: Int,
  point: Point,
) {
  require bound.holds_for(rays), bound.begins_after(stretch, end), point.is_in(stretch)

  claim point.height(rays, bound.axis) >= end * point.whole
  claim if end != 0 { point.height(rays, bound.axis) > end * point.whole }

  (a, b) = (bound.of_ray(rays[0]), bound.of_ray(rays[1]))
  (c, d) = (bound.of_ray(rays[2]), bound.of_ray(rays[3]))

  // A mix of the rays is as far along the axis as the same mix of their own distances.
  prove point.height(rays, bound.axis) == point.mix(a, b, c, d)
  mix_is_at_least(point, bound.least, a, b, c, d)
}

proof fn mix_is_at_least(point: Point, least: Int, a: Int, b: Int, c: Int, d: Int) {
  require point.a >= 0, point.b >= 0, point.c >= 0, point.d >= 0
  require a >= least, b >= least, c >= least, d >= least

  claim point.mix(a, b, c, d) >= (point.a + point.b + point.c + point.d) * least
}

proof fn block_is_below(beam: Beam, block: Block, axis: Vector, point: Point) {
  require axis != Vector { x: 0, y: 0, z: 0 }

  spec end = reach(block, beam.eye, axis)

  claim if point.is_inside(beam, block) { point.height(beam.rays, axis) <= end * point.whole }
  claim if point.is_inside(beam, block) and end == 0 { point.height(beam.rays, axis) < 0 }

  (eye, rays) = (beam.eye, beam.rays)
  x = point.mix(rays[0].x, rays[1].x, rays[2].x, rays[3].x)
  y = point.mix(rays[0].y, rays[1].y, rays[2].y, rays[3].y)
  z = point.mix(rays[0].z, rays[1].z, rays[2].z, rays[3].z)
  term_is_below(axis.x, x, block.low.x - eye.x, block.high.x - eye.x, point.whole)
  term_is_below(axis.y, y, block.low.y - eye.y, block.high.y - eye.y, point.whole)
  term_is_below(axis.z, z, block.low.z - eye.z, block.high.z - eye.z, point.whole)
}

proof fn term_is_below(slope: Int, value: Int, low: Int, high: Int, whole: Int) {
  claim if low * whole < value < high * whole and slope != 0 {
    slope * value < slope * far_end(slope, low, high) * whole
  }
}
