expect seat_after(7, 3, :clockwise) == 1
expect seat_after(1, 3, :counterclockwise) == 7

test "the last seat and the first are neighbors" {
  seating = Seating().swapped(8)
  expect seating.figures == [6, 1, 8, 2, 3, 4, 7, 5, 0]
  expect seating.seat_of(0) == 8 and seating.seat_of(6) == 0
}

test "a pair may be swapped back once another swap has come between" {
  expect not Seating().swapped(3).can_swap(3)
  expect Seating().swapped(3).swapped(6).can_swap(3)
}
