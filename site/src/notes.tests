import test_tabs { css, wait }
import ./helpers { load_played, open_table, take_turn, tooltip_on }
import ./rules/samples { plate_806_after }

with test_tabs

test "the notes list each course beak by beak, but not before it has been watched" {
  tab = open_table()
  for key in ["e", "enter"] { tab.press(key) }
  expect tab.is_visible("Nothing has been observed yet.")
  tab.press("s")
  take_turn(tab, 'i', "Counterclockwise")
  expect tab.texts(css("tbody tr")) == [
    "Olives Jay, counterclockwise 2 +1 = 1 7 +1 = 2 1 +1 = 3 6 +1 = 4 Robin passes = 4 "
      + "4 +1 = 5 5 0 = 5 3 −3 = 2 2 11 Robin covers 9",
    "Aperitif Robin, clockwise 6 +5 = 5 7 +1 = 6 1 +1 = 7 2 +1 = 8 Jay passes = 8 "
      + "3 −3 = 5 5 0 = 5 4 +1 = 6 6 11 Jay covers 5",
  ]
}

test "resting the pointer on a payment says it in words" {
  tab = open_table()
  take_turn(tab, 'a', "Clockwise")

  // A scroll puts a tooltip away, so the notes are brought into view first.
  tab.scroll_by(css("#headline"), 0.0, 2000.0)
  wait(1s)
  expect tooltip_on(tab, css(".trip li", showing: "−3")) == ["No. 3 takes out 3"]
}

test "the notes say who called for coffee, and which courses were struck off" {
  set_time_limit(120s)
  tab = open_table()
  expect tab.count(css(".call")) == 0
  notes = [0, 7, 9].flat_map(turns => {
    load_played(tab, plate_806_after(turns, call_after: turns))
    tab.texts(css(".call"))
  })

  expect notes == [
    "Robin called for coffee during Aperitif. The waiter struck off Aperitif, Olives, Soup, "
      + "Oysters, Fish, Sorbet, Roast, Salad, Cheese and Pudding.",
    "Jay called for coffee during Salad. The waiter struck off Cheese and Pudding.",
    "Jay called for coffee during Pudding. No course was struck off.",
  ]
}

test "a Fruit that comes early is listed beak by beak too" {
  tab = open_table()
  load_played(tab, plate_806_after(5, call_after: 4))
  expect tab.texts(css("tbody tr"))[0]
    == "Fruit Robin, counterclockwise 4 +1 = 1 5 +5 = 6 Jay passes = 6 1 0 = 6 "
      + "3 −3 = 3 2 +1 = 4 6 +1 = 5 7 +1 = 6 6 12 Jay covers 6"
}
