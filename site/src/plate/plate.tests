import test_tabs { BrowserTab, TestColor, wait }
import ../helpers { color_on_plate, open_table }
import ../rules/seating { Seat }

with test_tabs

const cloth = TestColor { r: 253, g: 250, b: 240, a: 255 }

fn has_red_breast(tab: BrowserTab, seat: Seat) -> Bool {
  feet = layout.perch(seat)
  color = color_on_plate(tab, feet.x + 27.0 * layout.facing(seat), feet.y - 44.0)
  color.r > color.g + 80
}

fn is_marked(tab: BrowserTab, at: Point) -> Bool { color_on_plate(tab, at.x, at.y) != cloth }

test "a swap that's tried is shown, and is put back when another is tried" {
  tab = open_table()
  wait(1s)
  expect has_red_breast(tab, 6) and not has_red_breast(tab, 5)
  tab.click("Swap No. 5 and Robin")
  wait(2s)
  expect has_red_breast(tab, 5) and not has_red_breast(tab, 6)
  tab.click("Swap No. 1 and No. 2")
  wait(2s)
  expect has_red_breast(tab, 6) and not has_red_breast(tab, 5)
}

test "the arrows set out from the sender's new seat, the chosen way, and don't come back" {
  tab = open_table()
  before = layout.round_table(4.4, layout.saucer_radii)
  after = layout.round_table(5.6, layout.saucer_radii)
  tab.click("Swap No. 5 and Robin")
  wait(2s)
  expect is_marked(tab, after) and not is_marked(tab, before)
  tab.click("Counterclockwise")
  wait(1s)
  expect is_marked(tab, before) and not is_marked(tab, after)
}
