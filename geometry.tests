import random
import ./model

fn block(x: (Int, Int), y: (Int, Int), z: (Int, Int)) -> Block {
  Block { low: Vector { x: x.0, y: y.0, z: z.0 }, high: Vector { x: x.1, y: y.1, z: z.1 } }
}

// Looks at a panel that's 2 m wide and 1 m high, from 4 m away and level with its lower edge.
const ahead = Beam.new(
  Vector { x: 0, y: 0, z: 100 },
  Panel { start: Spot { x: -100, y: 400 }, end: Spot { x: 100, y: 400 }, bottom: 100, top: 200 },
)

test "a thin pole is found wherever it crosses the view" {
  x = each(-50..50)
  expect ahead.meets(:in_front, block((x, x + 1), (199, 200), (0, 300)))
}

test "touching the view doesn't block it, but a centimetre more does" {
  expect not ahead.meets(:in_front, block((50, 60), (190, 200), (0, 300)))
  expect ahead.meets(:in_front, block((49, 60), (190, 200), (0, 300)))
  expect not ahead.meets(:in_front, block((-9, 9), (190, 200), (0, 100)))
  expect ahead.meets(:in_front, block((-9, 9), (190, 200), (0, 101)))
  expect not ahead.meets(:in_front, block((-9, 9), (190, 200), (150, 300)))
  expect ahead.meets(:in_front, block((-9, 9), (190, 200), (149, 300)))
}

test "what's past the panel is only its background, and what's behind the eye is neither" {
  far = block((-9, 9), (90_000, 90_001), (0, 300))
  expect ahead.meets(:behind, far) and not ahead.meets(:in_front, far)
  expect not ahead.meets(:behind, block((-9, 9), (190, 200), (0, 300)))
  expect not ahead.meets(each(Stretch.all), block((-9, 9), (-20, -10), (0, 300)))
}

test "a distance is rounded up" {
  expect Spot { x: 1, y: 1 }.distance_to(Spot { x: 301, y: 401 }) == 500
  expect Spot { x: 0, y: 0 }.distance_to(Spot { x: 500, y: 1 }) == 501
}

test "a turn takes the short way round" {
  here = Spot { x: 0, y: 0 }
  expect here.turn_to(each(0, 360), Spot { x: 0, y: -5 }) == 0
  expect here.turn_to(0, Spot { x: 5, y: 0 }) == 90
  expect here.turn_to(0, Spot { x: 0, y: 5 }) == -180
  expect here.turn_to(350, Spot { x: 5, y: -5 }) == 55
  expect here.turn_to(10, Spot { x: -5, y: -5 }) == -55
}

test "a beam meets a block exactly when the model says so" (seed: u32, stretch: Stretch) {
  // The grid is small, so that shapes often just touch.
  var rng = random.new(seed)
  for _ in 0..200 {
    n = List.filled_by(15, _ => Int(rng.below(9)))
    eye = Vector { x: n[0], y: n[1], z: n[2] }
    start = Spot { x: n[3], y: n[4] }
    end = Spot { x: n[5], y: n[6] }
    panel = Panel { start, end, bottom: n[7], top: n[7] + n[8] + 1 }
    solid = block((n[9], n[9] + n[10] + 1), (n[11], n[11] + n[12] + 1), (n[13], n[13] + n[14] + 1))
    expect Beam(eye, panel).meets(stretch, solid) == model.meets(eye, panel, stretch, solid)
  }
}
