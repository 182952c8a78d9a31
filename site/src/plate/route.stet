// The marks on the cloth: the move that's being chosen and its forecast, or else what each diner
// has just done.
import browser
import ../rules/course { Visit, stop_count }
import ../rules/forecast { Forecast }
import ../rules/meal { Meal }
import ../rules/seating { Direction, Figure, Gap, Seating }
import ../wording
import ./brush { Lettering, Pen, placed, stroke, write }
import ./layout { Numerals, Point, round_table, saucer_radii, table_radii }

pub fn paint_plan(pen: Pen, meal: Meal, gap: Gap, direction: Direction) {
  color = brush.player_ink(meal.mover())
  middle = F64(gap) + 0.5
  paint_arrow(pen, table_radii, middle, middle + 0.32, color)
  paint_arrow(pen, table_radii, middle, middle - 0.32, color)

  start = F64(meal.seating.swapped(gap).seat_of(meal.mover().figure))
  way = if direction == :clockwise { 1.0 } else { -1.0 }
  for stop in 0..stop_count {
    from = start + F64(stop) * way
    paint_arrow(pen, saucer_radii, from + 0.28 * way, from + 0.7 * way, color)
  }
}

// An arrow that follows an oval round the table, between two places that are counted in seats.
fn paint_arrow(pen: Pen, radii: Point, from: F64, to: F64, color: Str) {
  shaft = Path2D()
  for tenth in 0..=10 {
    point = round_table(from + (to - from) * F64(tenth) / 10.0, radii)
    shaft.line_to(point.x, point.y)
  }

  stroke(pen, shaft, color, 1.5)
  tip = round_table(to, radii)
  heading = tip - round_table(to + (from - to) / 10.0, radii)
  placed(pen, tip, () => {
    pen.rotate(heading.y.atan2(heading.x))
    brush.fill(pen, Path2D("M 3 0 L -8 -4.5 L -5 0 L -8 4.5 Z"), color)
  })
}

// Where a diner's gift is written.
fn gift_spot(seating: Seating, figure: Figure) -> Point {
  round_table(F64(seating.seat_of(figure)), saucer_radii) + Point(0.0, 7.0)
}

pub fn paint_forecast(pen: Pen, seating: Seating, forecast: Forecast, numerals: Numerals) {
  // Each gift that's foreseen is written once, and then "?" if a bird needs a guess.
  spec visits = forecast.course.visits
  claim write.calls.size == visits.size + (if forecast.unguessed is none { 0 } else { 1 })
  claim before write(_, text, _, _) {
    if visits.get(write.calls.size) is some(visit) {
      text == wording.signed(visit.gift)
    } else {
      text == "?"
    }
  }

  lettering = brush.penciled(numerals.gift - 1.0)
  for visit in forecast.course.visits {
    write(pen, wording.signed(visit.gift), gift_spot(seating, visit.figure), lettering)
  }

  if forecast.unguessed is some(figure) { write(pen, "?", gift_spot(seating, figure), lettering) }
}

spec fn latest_visits(meal: Meal) -> [Visit] {
  if meal.current is some(course) { return course.visits }
  if meal.paid.last() is some(course) { course.visits } else { [] }
}

pub fn paint_trail(pen: Pen, meal: Meal, numerals: Numerals) {
  // Each gift of the latest course is written once.
  claim write.calls.size == latest_visits(meal).size
  claim before write(_, text, _, _) {
    latest_visits(meal).get(write.calls.size) is some(visit) and text == wording.signed(visit.gift)
  }

  courses = meal.courses()
  latest = courses.last() else return
  for visit in latest.visits {
    color = if visit.gift > 0 {
      "#3f6238"
    } else if visit.gift < 0 {
      "#96283c"
    } else {
      brush.faded_ink
    }

    write(pen, wording.signed(visit.gift), gift_spot(meal.seating, visit.figure), Lettering {
      size: numerals.gift,
      style: "italic",
      color,
    })
  }
}
