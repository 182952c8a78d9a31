// Where things are, and how large, in each layout of ../layouts.css. sideways.tests has more on
// Sideways, and ../test/words.mjs has where the captions are.
import test_tabs { BrowserTab, css, wait }
import ./helpers { open_table }
import ./plate/labels
import ./plate/layout { Framing }

with test_tabs

fn place_of_controls(tab: BrowserTab) -> Text {
  (plate, bar) = (tab.bounding_box(css(".plate")), tab.bounding_box(css(".turn-bar")))
  if bar.y >= plate.y + plate.height - 0.5 { return "below" }
  if bar.x >= plate.x + plate.width - 0.5 { "beside" } else { "overlapping" }
}

test "the controls are beside the plate in a wide window or on a sideways phone, and else below" {
  set_time_limit(120s)
  tab = open_table()
  for (width, height, place) in [
    (560, 400, "beside"), (1139, 499, "beside"), (1140, 499, "beside"), (1360, 800, "beside"),
    (559, 400, "below"), (1139, 500, "below"), (1359, 800, "below"),
  ] {
    tab.resize(width, height)
    expect (width, height, place_of_controls(tab)) == (width, height, place)
  }
}

test "at 1366 by 650 captions are 13 pixels or more, and the whole turn is on the first screen" {
  tab = open_table()
  tab.resize(1366, 650)
  for key in ["a", "enter", "s", "c", "p"] { tab.press(key) }
  expect tab.bounding_box(css("canvas")).width / 1280.0 * labels.small_size >= 13.0
  expect tab.texts(css(".margin b")) == ["The field notes are below. ↓"]
  for part in ["canvas", ".margin b", ".turn"] {
    box = tab.bounding_box(css(part))
    expect box.y + box.height <= 650.5 and box.x + box.width <= 1366.0
  }
}

test "at 390 wide the table's numerals are 11 pixels or more, and Jay's tail is whole" {
  tab = open_table()
  tab.resize(390, 800)
  wait(400ms)
  canvas = tab.bounding_box(css("canvas"))
  large = Framing.cropped.numerals()
  for size in [large.pile, large.saucer, large.diner, large.gift, large.price] {
    expect size * canvas.width / 1280.0 >= 11.0
  }

  has_blue = [380.0, 389.0].map(x => {
    List
      .filled_by(24, y => tab.color_at(css("canvas"), x - canvas.x, F64(176 + y)))
      .any(color => color.b > color.r)
  })

  expect has_blue == [true, false]
}

expect Framing.whole.numerals() == :usual and Framing.cropped.numerals() == :large
