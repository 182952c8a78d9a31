// A phone that's held sideways.
import test_tabs { BoundingBox, BrowserTab, css, wait }
import ./helpers { load_meal, open_table }
import ./plate/layout
import ./rules/samples { six_moves }

with test_tabs

// The part of the screen that has the nine birds, their twigs and everything on the table.
fn table_box(tab: BrowserTab) -> BoundingBox {
  canvas = tab.bounding_box(css("canvas"))
  scale = canvas.width / layout.width
  BoundingBox {
    x: canvas.x + 225.0 * scale,
    y: canvas.y + 50.0 * scale,
    width: 830.0 * scale,
    height: 595.0 * scale,
  }
}

fn is_inside(box: BoundingBox, outer: BoundingBox) -> Bool {
  box.x >= outer.x
    and box.x + box.width <= outer.x + outer.width
    and box.y >= outer.y
    and box.y + box.height <= outer.y + outer.height
}

fn expect_all_in_sight(tab: BrowserTab, width: Int, height: Int) {
  screen = BoundingBox { x: 0.0, y: 0.0, width: F64(width), height: F64(height) }
  table = table_box(tab)
  expect is_inside(table, screen) and is_inside(table, tab.bounding_box(css(".plate")))
  for control in tab.bounding_boxes(css(".purse, #headline, .directions label, .buttons button")) {
    expect is_inside(control, screen) and not control.overlaps(table)
  }
}

test "a move is made and its whole trip is watched, without scrolling" {
  set_time_limit(240s)
  (width, height) = each((844, 390), (667, 375), (932, 430))
  tab = open_table(phone: (width, height))
  top = tab.bounding_box(css("canvas")).y
  expect_all_in_sight(tab, width, height)
  expect tab.bounding_boxes(css(".swaps label")).all(letter => is_inside(letter, table_box(tab)))

  tab.tap(css("#swap-0"))
  tab.tap("Send the saucer")
  for _ in 0..13 {
    expect_all_in_sight(tab, width, height)
    wait(1s)
  }

  expect tab.texts(css("#news")) == ["Aperitif raised 11 of 11: Jay owes nothing."]
  expect tab.bounding_box(css("canvas")).y == top
}

// From the smallest phones to the largest, with and without the browser's bars.
const screens = [
  (568, 320), (640, 360), (667, 331), (740, 360), (812, 375), (844, 340), (859, 412), (860, 412),
  (915, 412), (956, 440), (1080, 499),
]

test "on any phone the table and the turn fit together, with numbers as large as when upright" {
  set_time_limit(240s)
  tab = open_table(phone: (390, 800))
  upright = tab.bounding_box(css("canvas")).width

  // Named birds and a forecast make for the longest sentences.
  load_meal(tab, six_moves[..4])
  for key in ["i", "p"] { tab.press(key) }
  for (width, height) in screens {
    tab.resize(width, height)
    tab.scroll_by(css("#headline"), 0.0, -2000.0)
    expect_all_in_sight(tab, width, height)
    expect tab.bounding_box(css("canvas")).width >= upright
    expect tab.bounding_box(css(".guide")).width > 300.0
    expect not tab.overflows_horizontally(css("html, .turn-bar"))
  }
}
