// A phone that's held sideways.
import test_tabs { BoundingBox, BrowserTab, becomes_true, css, open_blank_tab, wait }
import ./helpers { headline }
import ./plate/layout

with test_tabs

fn open_phone(width: Int, height: Int) -> BrowserTab {
  tab = open_blank_tab()
  tab.add_touch_screen()
  tab.resize(width, height)
  tab.store(:tab, "meal", `{"plate":806,"opener":"robin"}`)
  tab.visit("/")
  tab.set_frame_rate(5)
  tab
}

// The part of the screen that has the nine birds, their twigs and everything on the table.
fn table_box(tab: BrowserTab) -> BoundingBox {
  canvas = tab.bounding_box(css("canvas"))
  scale = canvas.width / layout.width
  BoundingBox {
    x: canvas.x + 225.0 * scale,
    y: canvas.y + 50.0 * scale,
    width: 830.0 * scale,
    height: 595.0 * scale,
  }
}

fn is_inside(box: BoundingBox, outer: BoundingBox) -> Bool {
  box.x >= outer.x
    and box.x + box.width <= outer.x + outer.width
    and box.y >= outer.y
    and box.y + box.height <= outer.y + outer.height
}

fn expect_all_in_sight(tab: BrowserTab, width: Int, height: Int) {
  screen = BoundingBox { x: 0.0, y: 0.0, width: F64(width), height: F64(height) }
  table = table_box(tab)
  expect is_inside(table, screen) and is_inside(table, tab.bounding_box(css(".plate")))
  for control in tab.bounding_boxes(css(".purse, #headline, .directions label, .buttons button")) {
    expect is_inside(control, screen) and not control.overlaps(table)
  }
}

test "a move is made and its whole trip is watched, without scrolling" {
  set_time_limit(240s)
  (width, height) = each((844, 390), (667, 375), (932, 430))
  tab = open_phone(width, height)
  top = tab.bounding_box(css("canvas")).y
  expect_all_in_sight(tab, width, height)
  expect tab.bounding_boxes(css(".swaps label")).all(letter => is_inside(letter, table_box(tab)))

  tab.tap(css("#swap-0"))
  tab.tap("Send the saucer")
  for _ in 0..13 {
    expect_all_in_sight(tab, width, height)
    wait(1s)
  }

  expect tab.texts(css("#news")) == ["Aperitif raised 11 of 11: Jay owes nothing."]
  expect tab.bounding_box(css("canvas")).y == top
}
