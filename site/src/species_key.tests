import test_tabs { BrowserTab, css, role }
import ./helpers { click_dialog_margin, headline, load_meal, open_table, pencil_in }
import ./rules/course { Move }
import ./rules/deal
import ./rules/samples { six_moves }

with test_tabs

test "the key gives all twelve species in one order, before, during and after the meal" {
  tab = open_table()
  tab.click("Key and guesses")
  entries = tab.texts(css(".entry"))
  expect tab.texts(css(".entry .name")) == Species.all.map(bird => "{bird.title}")
  expect entries[5]
    == "Early Lark Vermis primus Pays 5 in the first three stops. Pays 1 when kept waiting."

  for key in ["escape", "a", "enter", "k"] { tab.press(key) }
  expect tab.texts(css(".entry")) == entries

  load_meal(tab, List.filled_by(12, turn => Move { gap: turn % 9, direction: :clockwise }))
  tab.click("Key and guesses")
  expect tab.texts(css(".entry")) == entries
}

test "no key that's pressed in the key tries or sends a move, even Enter held as it closes" {
  tab = open_table()
  for key in ["e", "k", "a", "right", "space", "enter"] { tab.press(key) }
  tab.focus("Back to the table")
  tab.key_down("enter")
  tab.key_repeat("enter")
  tab.key_up("enter")
  expect not tab.is_visible(role(:dialog)) and tab.is_checked("Clockwise")
  expect headline(tab) == "Robin swaps No. 4 and No. 5. Which way round?"
}

fn birds(tab: BrowserTab) -> List<Text> { tab.texts(css("[role=tab]")) }

test "a guess is made, moved and rubbed out by keyboard alone" {
  tab = open_table()

  // The focus passes the way back, the birds, their panel and Rub out, and comes to the Mimic.
  for key in ["e", "6", "tab", "tab", "tab", "tab", "tab", "enter"] { tab.press(key) }
  expect birds(tab)[5..] == ["No. 6 Lesser Mimic?", "No. 7"]
  for key in ["7", "space"] { tab.press(key) }
  expect birds(tab)[5..] == ["No. 6", "No. 7 Lesser Mimic?"]
  for key in ["shift+tab", "enter", "enter", "a", "space"] { tab.press(key) }
  expect birds(tab)[5..] == ["No. 6", "No. 7"]

  tab.press("escape")
  expect headline(tab) == "Robin swaps No. 4 and No. 5. Which way round?"
  expect tab.is_checked("Clockwise")
}

test "the key says what's penciled on a bird, and asks again once that's rubbed out" {
  tab = open_table()
  tab.press("3")
  expect tab.texts(css(".sightings")) == ["No. 3 has not yet been observed."]
  tab.click(css(".entries button", showing: "Change Dipper"))
  expect tab.texts(css(".prompt p")) == ["Robin has penciled Change Dipper on No. 3."]
  tab.click("Rub out")
  expect tab.texts(css(".prompt p")) == ["Robin, pick a species to pencil on No. 3."]
}

test "the key gives what an unnamed bird faced, and offers no bird or species that's in ink" {
  tab = open_table()
  load_meal(tab, six_moves[..4])
  tab.press("5")
  expect birds(tab) == ["No. 2", "No. 5", "No. 7"]
  expect tab.texts(css(".sightings tbody tr")) == [
    "Aperitif +5 +1 6 8 yes clockwise",
    "Olives +5 a pass 3 7 yes counterclockwise",
    "Soup +5 a pass 0 1 yes counterclockwise",
    "Oysters +5 +1 4 8 yes counterclockwise",
  ]
  expect tab.texts(css(".sightings p"))
    == ["In ink: Pays 5 when beside a player. It's too late for a new guess to win a prize."]
  tab.press("2")
  expect tab.texts(css(".sightings tbody tr"))[0] == "Aperitif +1 +1 6 3 no clockwise"
  expect tab.texts(css(".entries li > .entry .name"))
    == ["Lesser Mimic", "Change Dipper", "Greater One-upper", "Early Lark"]
  expect tab.count(css(".entries button")) == 8

  for key in ["escape", "a", "enter", "k"] { tab.press(key) }
  expect birds(tab) == [] and tab.count(css(".entries button")) == 0
}

test "a reload in mid-turn keeps a guess, and a new meal clears it" {
  tab = open_table()
  pencil_in(tab, [(6, "Early Lark")])
  tab.reload()
  tab.press("k")
  expect tab.texts(css(".key .penciled")) == ["Early Lark?", "No. 6?"]
  for label in ["Back to the table", "New meal", "Key and guesses"] { tab.click(label) }
  expect tab.texts(css(".key .penciled")) == []
}

// After a clockwise, three of the birds that have looked alike on these two plates are different.
test "two meals that have looked alike give the same key, guesses and forecasts" {
  set_time_limit(120s)
  screens = [27, 758].map(plate => {
    tab = open_table(plate: plate)
    for key in ["a", "enter", "s", "c", "space", "p"] { tab.press(key) }
    pencil_in(tab, [(1, "Lark"), (2, "Mimic"), (3, "Bunting"), (7, "Finch")])
    var seen: List<Text> = [tab.screen()]
    for number in 1..=7 {
      tab.press("{number}")
      seen.push(tab.screen())
    }

    tab.close()
    seen
  })

  expect deal.flock(27)[0] == :lark and deal.flock(758)[0] == :pipit
  expect screens[0] == screens[1] and screens[0][0].contains("No. 1 puts in 5.")
}

test "a double click that closes the key doesn't go on to press what was under it" {
  tab = open_table()
  tab.resize(1366, 650)
  tab.press("e")
  for control in [".directions label:last-child", ".turn .primary"] {
    tab.press("k")
    box = tab.bounding_box(css(control))
    key = tab.bounding_box(role(:dialog))
    tab.point_at(role(:dialog), box.x + box.width - 10.0 - key.x, box.y + 10.0 - key.y)
    tab.double_click(role(:dialog))
    expect not tab.is_visible(role(:dialog)) and tab.is_checked("Clockwise")
    expect headline(tab) == "Robin swaps No. 4 and No. 5. Which way round?"
  }
}

test "after a click on the key's bare margin, the keys are still the key's" {
  tab = open_table()
  for key in ["e", "k"] { tab.press(key) }
  click_dialog_margin(tab)
  for key in ["3", "a", "enter"] { tab.press(key) }
  expect tab.is_visible("Robin, pick a species to pencil on No. 3.")
  tab.press("escape")
  expect headline(tab) == "Robin swaps No. 4 and No. 5. Which way round?"
}
