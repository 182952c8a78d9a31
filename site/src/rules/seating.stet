// Who sits where, and how the saucer gets from one seat to the next.

pub const seat_count = 9

// Seats are counted clockwise.
pub type Seat = Int where 0 <= it < seat_count

// The space between a seat and the next one clockwise, which has the first seat's number.
pub type Gap = Int where 0 <= it < seat_count

// A diner's number on the plate, less one. It follows the diner from seat to seat.
pub type Figure = Int where 0 <= it < seat_count

pub type Direction = clockwise | counterclockwise

pub table Direction.reversed(self) -> Direction {
  :clockwise        => :counterclockwise
  :counterclockwise => :clockwise
}

pub fn seat_after(start: Seat, steps: Seat, direction: Direction) -> Seat {
  claim steps_between(start, result, direction) == steps

  match direction {
    :clockwise => (start + steps) % seat_count
    :counterclockwise => (start + seat_count - steps) % seat_count
  }
}

pub fn steps_between(start: Seat, end: Seat, direction: Direction) -> Seat {
  ahead: Int = if direction == :clockwise { end - start } else { start - end }
  if ahead < 0 { ahead + seat_count } else { ahead }
}

pub type Seating {
  figures: [Figure; seat_count],
  seats: [Seat; seat_count],
  pub readonly last_swap: Gap? = none,
}
  // Every diner has one seat, and every seat has one diner.
  claim every seat in 0..seat_count { @seats[@figures[seat]] == seat }
  claim every figure in 0..seat_count { @figures[@seats[figure]] == figure }

// The last two figures are the players, who begin on opposite sides of the table.
pub fn Seating.new() -> Seating {
  Seating { figures: [0, 1, 8, 2, 3, 4, 7, 5, 6], seats: [0, 1, 3, 4, 5, 7, 8, 6, 2] }
}

pub fn Seating.figure_at(self, seat: Seat) -> Figure { @figures[seat] }
pub fn Seating.seat_of(self, figure: Figure) -> Seat { @seats[figure] }

pub fn Seating.pair_at(self, gap: Gap) -> (Figure, Figure) {
  (@figures[gap], @figures[seat_after(gap, 1, :clockwise)])
}

pub fn Seating.can_swap(self, gap: Gap) -> Bool { @last_swap != gap }

pub fn Seating.swapped(self, gap: Gap) -> Seating {
  require @can_swap(gap)
  spec next = (gap + 1) % seat_count
  claim result.figure_at(gap) == @figure_at(next) and result.figure_at(next) == @figure_at(gap)
  claim every seat in 0..seat_count {
    seat == gap or seat == next or result.figure_at(seat) == @figure_at(seat)
  }

  claim every other: Gap { result.can_swap(other) == (other != gap) }

  (first, second) = @pair_at(gap)
  var figures = @figures, seats = @seats
  figures.swap(seats[first], seats[second])
  seats.swap(first, second)
  Seating { figures, seats, last_swap: gap }
}

// No swap that's allowed puts the table back as it was before the last one.
pub proof fn no_swap_undoes_the_last(before: Seating, first: Gap, second: Gap) {
  require before.can_swap(first) and before.swapped(first).can_swap(second)

  spec after = before.swapped(first).swapped(second)
  claim after.pair_at(first) != before.pair_at(first)
}
