// The bill in the middle of the table. Only the course and its price can be read.
import browser
import random { Rng }
import ../rules/meal { Meal }
import ../rules/menu
import ../wording
import ./brush { Lettering, Pen, faded_ink, fill, placed, stroke, tint, write }
import ./layout { Framing, Point }

// The price is halfway down the bill, since the saucer's badge passes over both ends.
pub const price_line = 19.0

pub fn paint(pen: Pen, meal: Meal, framing: Framing) {
  // The bill is for the course that's due, or during prizes and after coffee the one just paid.
  spec is_paid = meal.is_over() or meal.prizes.next_owed() is not none
  spec place = if is_paid { meal.paid.size } else { meal.paid.size + 1 }
  spec course = meal.menu.served(place - 1)

  // A cropped plate leaves out the first two lines, which would be too small to read.
  spec left_out = if framing == :cropped { 2 } else { 0 }
  claim left_out + write.calls.size == 4
  claim before write(_, text, _, _) {
    match left_out + write.calls.size {
      0 => text == "the waiter's"
      1 => text == "course {place} of {12 - meal.menu.struck_off().size}"
      2 => text == menu.title(course)
      else => if is_paid { text == "paid" } else { text == "{menu.price(course)} due" }
    }
  }

  bill = meal.bill()
  numerals = framing.numerals()
  has_small_print = framing == :whole
  small = Lettering { size: 12.0, style: "italic", color: faded_ink }
  if has_small_print {
    write(pen, "the waiter's", layout.till + numerals.under_pile() + Point(0.0, small.size), small)
  }

  placed(pen, layout.bill, () => {
    pen.rotate(-0.05)
    fill(pen, Path2D("M -42 -43 h 89 v 92 h -89"), "#382a1e1c")
    tint(pen, Path2D("M -44 -46 h 88 v 90 {"l -4 3 l -4 -3 ".repeat(11)} Z"), "#f7efd6")
    if has_small_print {
      write(pen, "course {bill.place} of {bill.served_count}", Point(0.0, -32.0), small)
    }

    write(pen, menu.title(bill.course), Point(0.0, -14.0), Lettering {
      size: 17.0,
      style: "small-caps",
    })

    var rng = random.new(bill.course)
    for y in [-4.0, 30.0, 38.0] { stroke(pen, scrawl(y, edit rng), "#4a4668b0", 0.6) }
    write(pen, wording.total(bill), Point(0.0, price_line), Lettering { size: numerals.price })
  })
}

// A line of the waiter's handwriting.
fn scrawl(y: F64, edit rng: Rng) -> Path2D {
  loops = Path2D("M -36 {y}")
  for x in -36..34 by 3 {
    if rng.chance(0.14) {
      loops.move_to(x + 3, y)
    } else {
      peak = y - 3.0 - rng.normal() * 2.6
      loops.bezier_curve_to(x + 5, peak, x - 2, peak, x + 3, y)
    }
  }

  loops
}
