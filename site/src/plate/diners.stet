// The birds on their perches, breathing, bowing to the saucer and hopping from seat to seat.
import browser
import math { pi }
import ../rules/meal { Meal }
import ./brush { Lettering, Pen, placed, write }
import ./layout { Numerals, Point }
import ./motion { Motion, nearest_seat }
import ./portrait

// `portraits` has one for each figure.
pub fn paint(
  pen: Pen,
  portraits: [HTMLCanvasElement],
  meal: Meal,
  progress: F64,
  moving: Motion,
  numerals: Numerals,
) {
  claim write.calls.size == portraits.size
  claim before write(_, text, _, _) { text == "{write.calls.size + 1}" }

  is_paying = meal.next_step() is some(:visit(_) | :settle) and meal.next_transfer()?.count != 0
  for figure, picture in portraits {
    bow = if is_paying and figure == motion.saucer_holder(meal) {
      (progress * pi).sin().powi(2)
    } else {
      0.0
    }

    breath = (moving.seconds * (1.1 + F64(figure) * 0.13) + F64(figure) * 2.0).sin()
    (feet, facing) = stance(moving.diners[figure])
    write(pen, "{figure + 1}", feet + Point(-27.0 * facing, -74.0), Lettering {
      size: numerals.diner,
      style: "italic",
    })

    placed(pen, feet, () => {
      pen.scale(facing, 1.0 + breath * 0.008)
      pen.rotate(bow * 0.42 + breath * 0.014)
      pen.draw_image(picture, -portrait.feet.x, -portrait.feet.y, portrait.size.x, portrait.size.y)
    })
  }
}

// Where a bird's feet are, and which way it faces.
fn stance(place: F64) -> (Point, F64) {
  share = place - place.floor()
  (from, to) = (nearest_seat(place.floor()), nearest_seat(place.ceil()))
  hop = Point(0.0, -26.0 * (share * pi).sin())
  (layout.perch(from).toward(layout.perch(to), share) + hop, layout.facing(nearest_seat(place)))
}
