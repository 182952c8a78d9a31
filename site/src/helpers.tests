// Ways to open, play and read the page. The meals that tests share are in rules/samples.tests.
import json
import test_tabs { BrowserTab, TestColor, css, open_blank_tab, role, wait }
import ./plate/layout { Point }
import ./rules/course { Move }
import ./rules/meal { Meal }
import ./rules/pencil { unused_pencil }
import ./rules/record { Record }
import ./rules/samples { plate_806_after, rival_guesses }
import ./rules/seating { Seat }

// Opens a plate with Robin to move. rules/samples.tests says who sits where on plate 806. `phone`
// is the width and height of a touch screen to open it on.
pub fn open_table(plate: Int = 806, phone: (Int, Int)? = none) -> BrowserTab {
  tab = open_blank_tab()
  if phone is some((width, height)) {
    tab.add_touch_screen()
    tab.resize(width, height)
  }

  tab.store(:tab, "meal", "\{\"plate\":{plate},\"opener\":\"robin\"}")
  tab.visit("/")
  tab.set_frame_rate(5)
  tab
}

// Reloads plate 806 with these moves already made.
pub fn load_meal(tab: BrowserTab, moves: [Move]) {
  load_record(tab, Record { plate: 806, opener: :robin, moves: copy moves })
}

// Reloads plate 806 as it stands in this meal.
pub fn load_played(tab: BrowserTab, meal: Meal) {
  load_record(tab, Record.of(806, meal, unused_pencil))
}

// Sends the fourth saucer of a meal with `rival_guesses`, which wins five prizes.
pub fn send_for_prizes(tab: BrowserTab) {
  load_played(tab, plate_806_after(3, guesses: rival_guesses))
  for key in ["e", "space", "enter"] { tab.press(key) }
}

fn load_record(tab: BrowserTab, record: Record) {
  tab.store(:tab, "meal", json.encode(record), is_heard: false)
  tab.reload()
}

pub fn purses(tab: BrowserTab) -> List<Text> { tab.texts(css(".purse strong")) }
pub fn bill(tab: BrowserTab) -> Text { tab.texts(css(".bill")).join("") }
pub fn headline(tab: BrowserTab) -> Text { tab.texts(css("#headline")).join("") }

pub fn take_turn(tab: BrowserTab, letter: Char, direction: Str) {
  tab.click(css("#swap-{Int(letter) - 97}"))
  tab.click(direction)
  tab.click("Send the saucer")
  tab.click("Skip ahead")
}

// Clicks inside the open dialog's left edge, where there's nothing to press.
pub fn click_dialog_margin(tab: BrowserTab) {
  tab.point_at(css("dialog[open]"), 6.0, 40.0)
  tab.pointer_down()
  tab.pointer_up()
}

pub fn tooltip_on(tab: BrowserTab, target: Str) -> List<Text> {
  tab.hover(target)
  wait(1s)
  tab.texts(role(:tooltip))
}

// The canvas's color at a point that's given in the plate's own units.
pub fn color_on_plate(tab: BrowserTab, x: F64, y: F64) -> TestColor {
  scale = tab.bounding_box(css("canvas")).width / 1280.0
  tab.color_at(css("canvas"), x * scale, y * scale)
}

pub fn is_gold(tab: BrowserTab, at: Point) -> Bool {
  color = color_on_plate(tab, at.x, at.y)
  color.r > color.g > color.b + 40
}

// Which of the three dots are full, on line 0 or 1 of the caption at this seat.
pub fn full_dots(tab: BrowserTab, seat: Seat, line: Int) -> List<Bool> {
  List.filled_by(3, dot => {
    at = layout.caption(seat) + Point(4.0 + F64(dot) * 10.0, 32.0 + F64(line) * 18.0)
    color_on_plate(tab, at.x, at.y).r < 100
  })
}

// Pencils each species on the bird with that number, by pointer alone.
pub fn pencil_in(tab: BrowserTab, guesses: [(Int, Str)]) {
  tab.click("Key and guesses")
  for (number, species) in guesses {
    tab.click(css("[role=tab]", showing: "No. {number}"))
    tab.click(css(".entries button", showing: species))
  }

  tab.click("Back to the table")
}
