// The meal changes in jumps, and this eases the picture after it.
import ../rules/captions { Caption }
import ../rules/meal { Meal }
import ../rules/players { wild_count }
import ../rules/seating { Figure, Seat, Seating, seat_count }

const seconds_to_ink = 1.8

// How much of each part of a caption has been written, from 0 to 1.
pub data Inking { name: F64 = 0.0, lines: [F64; 2] = [0.0, 0.0], credit: F64 = 0.0 }

// Places are counted in seats, and a fraction is on the way to the next one clockwise.
pub data Motion {
  seconds: F64 = 0.0,
  diners: List<F64>,
  saucer: F64,
  inking: [Inking; wild_count] = [Inking {}; wild_count],
  is_reduced: Bool,
}

pub fn Motion.new(meal: Meal, seating: Seating, is_reduced: Bool) -> Motion {
  diners = List.filled_by(seat_count, figure => F64(seating.seat_of(figure)))
  Motion { diners, saucer: F64(seating.seat_of(saucer_holder(meal))), is_reduced }
}

pub fn Motion.follow(edit self, meal: Meal, seating: Seating, seconds: F64) {
  if @is_reduced {
    self = Motion(meal, seating, true)
    return
  }

  @seconds += seconds
  for figure in 0..seat_count {
    @diners[figure] = glide(@diners[figure], seating.seat_of(figure), seconds * 7.0)
  }

  @saucer = glide(@saucer, seating.seat_of(saucer_holder(meal)), seconds * 9.0)
}

pub fn Motion.write_captions(edit self, written: [Caption], seconds: F64) {
  more = if @is_reduced { 1.0 } else { seconds / seconds_to_ink }
  for figure, caption in written {
    edit inking = @inking[figure]
    if caption.name is not none { inking.name = min(inking.name + more, 1.0) }
    if caption.finder is not none { inking.credit = min(inking.credit + more, 1.0) }
    for index, line in caption.lines {
      if line.text is not none { inking.lines[index] = min(inking.lines[index] + more, 1.0) }
    }
  }
}

// Whoever settles a course sends the next, so the saucer stays with them in between.
pub fn saucer_holder(meal: Meal) -> Figure {
  match meal.next_step() {
    some(:visit(visit)) => visit.figure
    some(_) => meal.mover().opponent().figure
    none => meal.mover().figure
  }
}

// Moves toward a seat by the shorter way round, slowing as it gets there.
fn glide(place: F64, seat: Seat, effort: F64) -> F64 {
  lap = F64(seat_count)
  ahead = (F64(seat) - place + lap / 2.0).floor_mod(lap) - lap / 2.0
  if ahead.abs() < 0.002 { return F64(seat) }
  (place + ahead * (1.0 - (-effort).exp())).floor_mod(lap)
}

pub fn nearest_seat(place: F64) -> Seat { place.round().to_int_clamped().floor_mod(seat_count) }

test "gliding between the first seat and the last doesn't cross the table" {
  expect glide(8.0, 0, 0.5) > 8.0 and glide(0.0, 8, 0.5) > 8.0
  expect nearest_seat(8.7) == 0
}
