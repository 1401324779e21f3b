// Plans for the other tests to start from.
import random
import ./plan { Board, Limits, Obstacle, Plan, Pupil, Room, Seat, Teacher, Wall, WallArea, Window }

// Asha and Bikash sit side by side, 2 m apart, and can see everything. The teacher stands to the
// left of the board, straight ahead of Asha.
pub fn two_pupils() -> Plan {
  Plan {
    room: Room { width: 800, depth: 600, height: 300 },
    limits: Limits { max_distance: 700, max_turn: 90 },
    teacher: Teacher { x: 200, y: 100, eye_height: 150 },
    board: Board { on: WallArea { wall: :front, from: 300, to: 500, bottom: 100, top: 200 } },
    seats: [Seat { name: "A", x: 200, y: 400 }, Seat { name: "B", x: 400, y: 400 }],
    pupils: [
      Pupil { name: "Asha", seat: "A", eye_height: 100 },
      Pupil { name: "Bikash", seat: "B", eye_height: 100 },
    ],
  }
}

// The same room with up to eight seats scattered in it, some of them empty, and a mix of pupils,
// furniture and windows.
pub fn scattered(seed: u32) -> Plan {
  var rng = random.new(seed), sample = Plan { ..two_pupils(), seats: [], pupils: [] }
  sample.limits.classmates_percent = rng.below(5) * 25
  sample.board.shiny = rng.below(4) == 0

  var cells = List.filled_by(24, cell => cell)
  rng.shuffle(edit cells)
  for at, cell in cells[..2 + rng.below(7)] {
    x = 100 + cell % 6 * 70 + rng.below(40)
    y = 200 + cell / 6 * 70 + rng.below(40)
    sample.seats.push(Seat { name: "{at}", x, y, facing: (320 + rng.below(80)) % 360 })
    if at > 0 and rng.below(5) == 0 { continue }
    sample.pupils.push(Pupil {
      name: "pupil {at}",
      seat: "{at}",
      eye_height: 80 + rng.below(50),
      max_distance: 350 + rng.below(400),
      max_turn: 60 + rng.below(121),
    })
  }

  for at in 0..rng.below(4) {
    sample.obstacles.push(Obstacle {
      name: "obstacle {at}",
      x: 100 + rng.below(450),
      y: 100 + rng.below(400),
      width: 1 + rng.below(60),
      depth: 1 + rng.below(60),
      top: 70 + rng.below(70),
    })
  }

  for at in 0..rng.below(3) {
    from = rng.below(500)
    on = WallArea { wall: Wall.all[rng.below(4)], from, to: from + 100, bottom: 100, top: 220 }
    sample.windows.push(Window { name: "window {at}", on, bright: rng.below(4) > 0 })
  }

  sample
}

// A small, crowded room that nobody would choose. Anything may be anywhere, at any height, and face
// any way.
pub fn jumbled(seed: u32) -> Plan {
  var rng = random.new(seed)
  (columns, rows) = (3 + rng.below(8), 3 + rng.below(8))
  room = Room { width: columns * 40, depth: rows * 40, height: 160 + rng.below(100) }
  var spots = List.filled_by(columns * rows, cell => {
    (cell % columns * 40 + 15 + rng.below(11), cell / columns * 40 + 15 + rng.below(11))
  })

  rng.shuffle(edit spots)

  var sample = Plan {
    room,
    limits: Limits { max_distance: 100 + rng.below(400), max_turn: rng.below(181) },
    teacher: Teacher { x: spots[0].0, y: spots[0].1, eye_height: 1 + rng.below(159) },
    board: Board { on: any_area(edit rng, room), shiny: rng.below(2) == 0 },
    seats: [],
    pupils: [],
  }

  for at, (x, y) in spots[1..2 + rng.below(5)] {
    sample.seats.push(Seat { name: "{at}", x, y, facing: rng.below(361) })
    if at > 0 and rng.below(4) == 0 { continue }
    var pupil = Pupil { name: "pupil {at}", seat: "{at}", eye_height: 1 + rng.below(159) }
    if rng.below(2) == 0 { pupil.max_distance = 100 + rng.below(400) }
    if rng.below(2) == 0 { pupil.max_turn = rng.below(181) }
    sample.pupils.push(pupil)
  }

  rng.shuffle(edit sample.pupils)
  for at in 0..rng.below(4) {
    (x, y) = (rng.below(room.width + 1), rng.below(room.depth + 1))
    (width, depth) = (1 + rng.below(60), 1 + rng.below(60))
    var obstacle = Obstacle { name: "obstacle {at}", x, y, width, depth }
    if rng.below(2) == 0 { obstacle.bottom = rng.below(100) }
    if rng.below(2) == 0 { obstacle.top = obstacle.bottom + 1 + rng.below(60) }
    sample.obstacles.push(obstacle)
  }

  for at in 0..rng.below(4) {
    on = any_area(edit rng, room)
    sample.windows.push(Window { name: "window {at}", on, bright: rng.below(4) > 0 })
  }

  sample
}

fn any_area(edit rng: random.Rng, room: Room) -> WallArea {
  wall = Wall.all[rng.below(4)]
  (to, top) = (1 + rng.below(room.length_of(wall)), 1 + rng.below(room.height))
  WallArea { wall, from: rng.below(to), to, bottom: rng.below(top), top }
}
