// The numbers here are worked out by hand from the sizes in NOTES.md.
import ./samples

fn block(x: (Int, Int), y: (Int, Int), z: (Int, Int)) -> Block {
  Block { low: Vector { x: x.0, y: y.0, z: z.0 }, high: Vector { x: x.1, y: y.1, z: z.1 } }
}

// The blocks that stand for something in the scene, from the floor up.
fn blocks_of(sample: Plan, blocker: Blocker) -> List<Block> {
  solids = Scene(Classroom(sample)).solids.filter(solid => solid.blocker == blocker)
  solids.map(solid => solid.block).sorted_by(part => part.low.z)
}

fn panel(start: (Int, Int), end: (Int, Int), bottom: Int, top: Int) -> Panel {
  Panel { start: Spot { x: start.0, y: start.1 }, end: Spot { x: end.0, y: end.1 }, bottom, top }
}

test "each person is a body and a head" {
  expect blocks_of(samples.two_pupils(), :person(:teacher))
    == [block((185, 215), (85, 115), (0, 128)), block((192, 208), (92, 108), (128, 162))]
  expect blocks_of(samples.two_pupils(), :person(:pupil(1)))
    == [block((385, 415), (385, 415), (0, 82)), block((392, 408), (392, 408), (82, 112))]
}

test "an obstacle is rounded up, and goes from floor to ceiling unless the plan says otherwise" {
  var sample = samples.two_pupils()
  pillar = Obstacle { name: "pillar", x: 600, y: 300, width: 21, depth: 5 }
  sample.obstacles = [pillar, Obstacle { ..pillar, width: 20, depth: 4, bottom: 70, top: 90 }]
  expect blocks_of(sample, :obstacle(0)) == [block((589, 611), (297, 303), (0, 300))]
  expect blocks_of(sample, :obstacle(1)) == [block((590, 610), (298, 302), (70, 90))]
}

test "faces are one size, and the teacher's hands use more space than a pupil's" {
  scene = Scene(Classroom(samples.two_pupils()))
  (teacher, asha) = (scene.teacher, scene.pupils[0])
  expect teacher.face_toward(asha.spot) == panel((192, 100), (208, 100), 138, 156)
  expect teacher.hands_toward(asha.spot) == panel((170, 100), (230, 100), 105, 138)
  expect asha.face_toward(teacher.spot) == panel((208, 400), (192, 400), 88, 106)
  expect asha.hands_toward(teacher.spot) == panel((220, 400), (180, 400), 70, 88)
}

test "a signer turns toward a viewer who's off to one side" {
  teacher = Scene(Classroom(samples.two_pupils())).teacher
  expect teacher.hands_toward(Spot { x: 500, y: 500 }) == panel((176, 118), (224, 82), 105, 138)
  expect teacher.face_toward(Spot { x: 500, y: 500 }) == panel((194, 105), (206, 95), 138, 156)
}
