// After coffee: a ribbon across the table with the result, and laurels for the winner.
import browser
import ../rules/meal { Meal }
import ../wording
import ./brush { Lettering, Pen, blade, placed, tint, write }
import ./layout { Point }

const wreath_radius = 57.0

pub fn paint(pen: Pen, meal: Meal) {
  claim write.calls.size == 1
  claim before write(_, text, _, _) { text == wording.verdict(meal) }

  paint_ribbon(
    pen,
    wording.verdict(meal),
    meal.winner().map(winner => brush.player_ink(winner)) else brush.faded_ink,
  )
  winner = meal.winner() else return
  paint_wreath(pen, layout.perch(meal.seating.seat_of(winner.figure)) - Point(0.0, 52.0))
}

fn paint_ribbon(pen: Pen, text: Str, color: Str) {
  placed(pen, layout.center - Point(0.0, 72.0), () => {
    tint(pen, Path2D("M -110 -9 h -44 l 12 15 l -12 15 h 44 Z"), "{color}c0")
    tint(pen, Path2D("M 110 -9 h 44 l -12 15 l 12 15 h -44 Z"), "{color}c0")
    tint(pen, Path2D("M -126 -16 q 126 -8 252 0 v 32 q -126 -4 -252 0 Z"), color)
    write(pen, text, Point(0.0, 4.0), Lettering { size: 22.0, style: "italic", color: brush.paper })
  })
}

fn paint_wreath(pen: Pen, center: Point) {
  brush.wash(pen, center, wreath_radius + 6.0, "#f6dc8c")
  for side in [-1.0, 1.0] {
    placed(pen, center, () => {
      pen.scale(side, 1)
      for degrees in -38..=70 by 12 {
        angle = F64(degrees)
        root = Point(angle.to_radians().cos(), angle.to_radians().sin()) * wreath_radius
        blade(pen, root, angle - 66.0, 19.0, 4.6, "#c9ac4e")
        blade(pen, root, angle - 122.0, 17.0, 4.6, "#a9a858")
      }
    })
  }
}
