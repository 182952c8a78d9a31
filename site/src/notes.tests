import test_tabs { css }
import ./helpers { open_table, take_turn }

with test_tabs

test "the notes list each course beak by beak, but not before it has been watched" {
  tab = open_table()
  for key in ["e", "enter"] { tab.press(key) }
  expect tab.is_visible("Nothing has been observed yet.")
  tab.press("s")
  take_turn(tab, 'i', "Counterclockwise")
  expect tab.texts(css("tbody tr")) == [
    "Olives Jay, counterclockwise 2 +1 = 1 7 +1 = 2 1 +1 = 3 6 +1 = 4 Robin passes = 4 "
      + "4 +1 = 5 5 0 = 5 3 −3 = 2 2 11 Robin covers 9",
    "Aperitif Robin, clockwise 6 +5 = 5 7 +1 = 6 1 +1 = 7 2 +1 = 8 Jay passes = 8 "
      + "3 −3 = 5 5 0 = 5 4 +1 = 6 6 11 Jay covers 5",
  ]
}
