// Who sits where. Pupils and seats are numbered by their positions in the plan.

pub module

pub type Seating { pub readonly seat_count: Size, pub readonly seat_of: List<Size> }
  // Each pupil has one seat, which exists, and no two pupils have the same one.
  claim every seat in @seat_of { seat < @seat_count }
  claim every a in 0..@seat_of.size {
    every b in 0..a { @seat_of[a] != @seat_of[b] }
  }

pub fn Seating.new(seat_count: Size) -> Seating { Seating { seat_count, seat_of: [] } }

// Gives the next pupil a free seat.
pub fn Seating.add(edit self, seat: Size) {
  proved require seat < @seat_count, not @seat_of.has(seat)

  @seat_of.push(seat)
}

pub fn Seating.pupil_in(self, seat: Size) -> Size? { @seat_of.find(seat) }

// Exchanges whoever is in two seats. Either may be empty.
pub fn Seating.swapped(self, a: Size, b: Size) -> Seating {
  require a < @seat_count, b < @seat_count

  claim result.seat_count == @seat_count and result.seat_of.size == @seat_of.size
  claim every pupil, seat in @seat_of {
    result.seat_of[pupil] == if seat == a { b } else if seat == b { a } else { seat }
  }

  seat_of = @seat_of.map(seat => if seat == a { b } else if seat == b { a } else { seat })
  Seating { seat_count: @seat_count, seat_of }
}

test "a swap exchanges two pupils, or moves one to an empty seat" {
  var seating = Seating(3)
  seating.add(2)
  seating.add(0)
  expect seating.swapped(0, 2).seat_of == [0, 2]
  expect seating.swapped(1, 2).seat_of == [1, 0]
  expect seating.swapped(1, 2).pupil_in(2) is none
}
