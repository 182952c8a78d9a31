// Whole meals. Their results were worked out by a separate script, from the captions' words.
import test_tabs { BrowserTab, css, wait }
import ./helpers { color_on_plate, headline, open_table, purses }

with test_tabs

fn play_clockwise(tab: BrowserTab, letters: Str) {
  for letter in letters.chars {
    for key in ["{letter}", "enter", "s"] { tab.press(key) }
  }
}

test "the fuller purse after coffee wins, and then the players can dine again" {
  set_time_limit(120s)
  tab = open_table()
  play_clockwise(tab, "abcdefghiab")
  expect not tab.is_visible("Dine again")
  play_clockwise(tab, "c")
  expect headline(tab) == "Robin wins, 57 to 56." and purses(tab) == ["57", "56"]
  expect tab.count(css("td", text: "Robin, clockwise")) == 6
  expect tab.count(css("td", text: "Jay, clockwise")) == 6
  expect tab.is_visible("580 coins: 420 in purses, 0 in the saucer, 160 with the waiter.")
  expect tab.count(css(".blank")) == 0

  wait(1s)
  ribbon = color_on_plate(tab, 520.0, 266.0)
  expect (ribbon.r, ribbon.g, ribbon.b) == (0xa8, 0x40, 0x1e)

  // Keys that are pressed out of habit don't play on, or sweep the result away.
  play_clockwise(tab, "e")
  expect headline(tab) == "Robin wins, 57 to 56."

  tab.click("Dine again")
  expect purses(tab) == ["80", "80"] and tab.count(css(".blank")) == 14
  expect headline(tab) == "Jay, pick a letter to swap two neighbors."
}

test "equal purses are a draw" {
  set_time_limit(120s)
  tab = open_table()
  play_clockwise(tab, "aheghfibcgig")
  wait(1s)
  expect headline(tab) == "It's a draw, at 60 each."
}

test "pressing things at random breaks nothing" {
  set_time_limit(120s)
  open_table().run_random_steps(30)
}
