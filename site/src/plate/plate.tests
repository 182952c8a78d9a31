import test_tabs { BrowserTab, TestColor, becomes_true, css, wait }
import ../helpers {
  color_on_plate, full_dots, headline, is_gold, load_meal, open_table, pencil_in, take_turn,
}
import ../rules/course { Move }
import ../rules/seating { Seat }
import ./layout { Numerals }

with test_tabs

const cloth = TestColor { r: 253, g: 250, b: 240, a: 255 }

fn has_red_breast(tab: BrowserTab, seat: Seat) -> Bool {
  feet = layout.perch(seat)
  color = color_on_plate(tab, feet.x + 27.0 * layout.facing(seat), feet.y - 44.0)
  color.r > color.g + 80
}

fn is_marked(tab: BrowserTab, at: Point) -> Bool { color_on_plate(tab, at.x, at.y) != cloth }

test "a swap that's tried is shown, and is put back when another is tried" {
  tab = open_table()
  wait(1s)
  expect has_red_breast(tab, 6) and not has_red_breast(tab, 5)
  tab.click("Swap No. 5 and Robin")
  wait(2s)
  expect has_red_breast(tab, 5) and not has_red_breast(tab, 6)
  tab.click("Swap No. 1 and No. 2")
  wait(2s)
  expect has_red_breast(tab, 6) and not has_red_breast(tab, 5)
}

test "the arrows set out from the sender's new seat, the chosen way, and don't come back" {
  tab = open_table()
  before = layout.round_table(4.4, layout.saucer_radii)
  after = layout.round_table(5.6, layout.saucer_radii)
  tab.click("Swap No. 5 and Robin")
  wait(2s)
  expect is_marked(tab, after) and not is_marked(tab, before)
  tab.click("Counterclockwise")
  wait(1s)
  expect is_marked(tab, before) and not is_marked(tab, after)
}

test "the coins are drawn where the census says that they are" {
  tab = open_table()
  wait(1s)
  expect tab.is_visible("580 coins: 580 in purses, 0 in the saucer, 0 with the waiter.")
  expect not is_gold(tab, layout.till + Point(-22.0, 7.0))
  expect not is_gold(tab, layout.round_table(6.0, layout.saucer_radii))

  tab.click("Swap No. 4 and No. 5")
  tab.click("Send the saucer")
  expect becomes_true(10s, () => headline(tab) == "Jay passes.")
  wait(700ms)
  expect tab.is_visible("580 coins: 572 in purses, 8 in the saucer, 0 with the waiter.")
  expect is_gold(tab, layout.round_table(2.0, layout.saucer_radii))

  // Eleven coins are a full stack, and a single coin beside it.
  tab.click("Skip ahead")
  wait(1s)
  expect tab.is_visible("580 coins: 569 in purses, 0 in the saucer, 11 with the waiter.")
  tops_and_feet = [Point(-22.0, -7.0), Point(-9.0, 7.0), Point(-9.0, 1.0), Point(4.0, 7.0)]
  expect tops_and_feet.map(offset => is_gold(tab, layout.till + offset))
    == [true, true, false, false]
}

test "an excess is added to the pile of the player who pockets it" {
  tab = open_table()
  take_turn(tab, 'h', "Clockwise")
  wait(1s)
  ninth_stack_top = Point(-22.0, -25.0)
  expect is_gold(tab, layout.round_table(2.0, layout.purse_radii) + ninth_stack_top)
  expect not is_gold(tab, layout.round_table(6.0, layout.purse_radii) + ninth_stack_top)
}

// Looks for dark ink along a short stretch of a caption's line, past its three dots.
fn is_inked(tab: BrowserTab, seat: Seat, row: Int) -> Bool {
  start = layout.caption(seat) + Point(40.0, F64(row) * 18.0 - 4.0)
  for along in 0..20 {
    if color_on_plate(tab, start.x + F64(along), start.y).r < 170 { return true }
  }

  false
}

test "ink appears only on the line that was witnessed, and goes with its bird" {
  set_time_limit(120s)
  tab = open_table()
  take_turn(tab, 'e', "Clockwise")
  take_turn(tab, 'h', "Counterclockwise")
  wait(2s)
  expect not is_inked(tab, 8, 2)

  // The Lark moves on to the first seat, and is early for the third time.
  take_turn(tab, 'i', "Clockwise")
  wait(2s)
  expect is_inked(tab, 0, 2) and not is_inked(tab, 0, 3) and not is_inked(tab, 0, 0)
}

test "with reduced motion, a bird is in its new seat at the next frame" {
  tab = open_table()
  tab.set_reduced_motion(true)
  tab.reload()
  tab.set_frame_rate(60)
  wait(50ms)
  tab.press("f")
  wait(34ms)
  expect has_red_breast(tab, 5)
}

// The Lark is kept waiting once, and her first line is inked in the fourth course.
test "a blank line has a full dot for each sighting, once its bird has something in ink" {
  set_time_limit(120s)
  tab = open_table()
  take_turn(tab, 'e', "Clockwise")
  take_turn(tab, 'd', "Counterclockwise")
  take_turn(tab, 'e', "Clockwise")
  wait(2s)
  expect full_dots(tab, 7, 1) == [false, false, false]
  take_turn(tab, 'h', "Counterclockwise")
  wait(2s)
  expect full_dots(tab, 8, 1) == [true, false, false]
}

// The darkest color across the figure that's written on the cloth in front of a seat. A single row
// of pixels may cross only a hairline, depending on the plate's size.
fn trail_color(tab: BrowserTab, seat: Seat) -> TestColor {
  at = layout.round_table(F64(seat), layout.saucer_radii)
  colors =
    List.filled_by(30, dot => color_on_plate(tab, at.x + F64(dot % 10), at.y - F64(dot / 10)))
  colors.min_by(color => color.g) else cloth
}

test "the saucer leaves each gift at its giver's seat, and ends up with the payer" {
  tab = open_table()
  for key in ["e", "enter"] { tab.press(key) }
  expect becomes_true(20s, () => headline(tab) == "The waiter takes 11.")
  expect is_gold(tab, layout.round_table(2.0, layout.saucer_radii))
  (dipper, lark) = (trail_color(tab, 3), trail_color(tab, 7))
  expect dipper.r > dipper.g + 40 and lark.g > lark.r + 15
  expect trail_color(tab, 6) == cloth
}

test "a new meal is painted in new plumage" {
  tab = open_table()
  tab.set_reduced_motion(true)
  tab.reload()
  wait(400ms)
  breast = layout.perch(4) + Point(27.0, -44.0)
  before = color_on_plate(tab, breast.x, breast.y)
  tab.click("New meal")
  wait(400ms)
  after = color_on_plate(tab, breast.x, breast.y)
  expect before.a == 255 and after.a == 255 and after != before
}

// Where a line through some writing crosses ink. It tells words apart, whatever the typeface.
fn strokes_across(tab: BrowserTab, middle: Point, reach: Int) -> List<Int> {
  List
    .filled_by(2 * reach, along => along - reach)
    .filter(along => color_on_plate(tab, middle.x + F64(along), middle.y).r < 190)
}

test "the price on the bill and the count under a pile are in ink, and change when they should" {
  set_time_limit(120s)
  tab = open_table()
  var prices = List<List<Int>>(), counts = List<List<Int>>()
  for letter in ['e', 'i', 'a'] {
    wait(400ms)
    prices.push(strokes_across(tab, layout.bill + Point(-14.0, bill.price_line - 6.0), 16))
    counts.push(
      strokes_across(tab, layout.round_table(2.0, layout.purse_radii) + Point(-2.0, 20.0), 9)
    )
    take_turn(tab, letter, "Clockwise")
  }

  // The prices are 11, 11 and 13, and Jay has 80, 75 and 75.
  expect (prices + counts).all(strokes => not strokes.is_empty())
  expect prices[0] == prices[1] and prices[1] != prices[2]
  expect counts[0] != counts[1] and counts[1] == counts[2]
}

// Everything else on the paper and the cloth is warm, or else Jay's blue.
fn is_penciled(tab: BrowserTab, at: Point) -> Bool {
  List
    .filled_by(60, dot => color_on_plate(tab, at.x + F64(dot % 20 - 10), at.y - F64(dot / 20)))
    .any(color => color.r < color.b < color.r + 20 and color.r < 170)
}

test "a guess is penciled on its own bird's caption, for the mover alone" {
  tab = open_table()
  tab.click("Guess at No. 6")
  tab.click(css(".entries button", showing: "Early Lark"))
  tab.click("Back to the table")
  wait(400ms)
  blanks = [7, 8].map(seat => layout.caption(seat) + Point(36.0, -7.0))
  expect is_penciled(tab, blanks[0]) and not is_penciled(tab, blanks[1])
  take_turn(tab, 'a', "Clockwise")
  wait(400ms)
  expect not is_penciled(tab, blanks[0])
}

fn penciled_seats(tab: BrowserTab) -> List<Int> {
  wait(1s)
  List
    .filled_by(9, seat => seat)
    .filter(seat => is_penciled(tab, layout.round_table(F64(seat), layout.saucer_radii)))
}

test "a forecast is penciled on the cloth as far as it gets, for its own move alone" {
  set_time_limit(120s)
  tab = open_table()
  pencil_in(tab, [(6, "Lark"), (7, "Pipit")])
  for key in ["a", "p"] { tab.press(key) }
  expect penciled_seats(tab) == [0, 7, 8]
  tab.press("space")
  expect penciled_seats(tab) == []
}

test "a wreath at the head of the table leaves clear paper under the title" {
  tab = open_table()
  load_meal(tab, [1, 0, 3, 4, 3, 4, 3, 4, 3, 4, 3, 7].map(gap => Move {
    gap,
    direction: :clockwise,
  }))

  wait(400ms)
  has_leaves = [55.0, 75.0].map(y => {
    List.filled_by(20, along => Point(766.0 + F64(along) * 2.0, y)).any(at => is_gold(tab, at))
  })

  expect has_leaves == [false, true]
}

test "the small print is on the cloth on a wide screen, and left off on a phone" {
  set_time_limit(120s)
  tab = open_table()
  screens = [(1280, 800, Numerals.usual), (390, 800, Numerals.large), (932, 430, Numerals.large)]
  inked = screens.map(((width, height, numerals)) => {
    tab.resize(width, height, pixel_ratio: 2.0)
    wait(400ms)
    [layout.bill - Point(0.0, 35.0), layout.till + numerals.under_pile() + Point(0.0, 9.0)].map(
      middle => not strokes_across(tab, middle, 8).is_empty()
    )
  })

  expect inked == [[true, true], [false, false], [false, false]]
}
