// Plans for the other tests to start from.
import ./plan { Board, Limits, Plan, Pupil, Room, Seat, Teacher, WallArea }

// Asha and Bikash sit side by side, 2 m apart, and can see everything. The teacher stands to the
// left of the board, straight ahead of Asha.
pub fn two_pupils() -> Plan {
  Plan {
    room: Room { width: 800, depth: 600, height: 300 },
    limits: Limits { max_distance: 700, max_turn: 90 },
    teacher: Teacher { x: 200, y: 100, eye_height: 150 },
    board: Board { on: WallArea { wall: :front, from: 300, to: 500, bottom: 100, top: 200 } },
    seats: [Seat { name: "A", x: 200, y: 400 }, Seat { name: "B", x: 400, y: 400 }],
    pupils: [
      Pupil { name: "Asha", seat: "A", eye_height: 100 },
      Pupil { name: "Bikash", seat: "B", eye_height: 100 },
    ],
  }
}
