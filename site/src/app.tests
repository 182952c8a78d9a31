// Whole meals. Their results were worked out by a separate script, from the captions' words.
import test_tabs { BrowserTab, becomes_true, css, open_tab, wait }
import ./helpers {
  color_on_plate, headline, open_table, pencil_in, purses, send_for_prizes, take_turn,
}

with test_tabs

fn play_clockwise(tab: BrowserTab, letters: Str) {
  for letter in letters.chars {
    for key in ["{letter}", "enter", "s"] { tab.press(key) }
  }
}

test "README.md's first turn goes as it's told there" {
  tab = open_tab("/")
  expect headline(tab) == "Robin, pick a letter to swap two neighbors."
  expect purses(tab) == ["80", "80"]
  tab.press("a")
  expect headline(tab) == "Robin swaps No. 1 and No. 2. Which way round?"
  for key in ["enter", "s"] { tab.press(key) }
  expect headline(tab) == "Jay, pick a letter to swap two neighbors." and purses(tab)[0] == "80"
  expect tab.is_visible("580 coins: 569 in purses, 0 in the saucer, 11 with the waiter.")
}

test "the fuller purse after coffee wins, and then the players can dine again" {
  set_time_limit(120s)
  tab = open_table()
  play_clockwise(tab, "abcdefghiab")
  expect not tab.is_visible("Dine again")
  play_clockwise(tab, "c")
  expect headline(tab) == "Robin wins, 57 to 56." and purses(tab) == ["57", "56"]
  expect tab.count(css("td", text: "Robin, clockwise")) == 6
  expect tab.count(css("td", text: "Jay, clockwise")) == 6
  expect tab.is_visible("580 coins: 420 in purses, 0 in the saucer, 160 with the waiter.")
  expect tab.count(css(".blank")) == 0 and not tab.is_visible("Forecast (3 left)")

  wait(1s)
  ribbon = color_on_plate(tab, 520.0, 266.0)
  expect (ribbon.r, ribbon.g, ribbon.b) == (0xa8, 0x40, 0x1e)

  // Keys that are pressed out of habit don't play on, or sweep the result away.
  play_clockwise(tab, "e")
  expect headline(tab) == "Robin wins, 57 to 56."

  tab.click("Dine again")
  expect purses(tab) == ["80", "80"] and tab.count(css(".blank")) == 14
  expect headline(tab) == "Jay, pick a letter to swap two neighbors."
}

test "equal purses are a draw" {
  set_time_limit(120s)
  tab = open_table()
  play_clockwise(tab, "aheghfibcgig")
  wait(1s)
  expect headline(tab) == "It's a draw, at 60 each."
}

fn expect_five_prizes(tab: BrowserTab) {
  expect purses(tab) == ["81", "79"]
  expect tab.is_visible("580 coins: 540 in purses, 0 in the saucer, 40 with the waiter.")
  expect tab.texts(css(".prizes li")) == [
    "Oysters: Jay wins 2 for No. 3, the Change Dipper.",
    "Oysters: Robin wins 1 for No. 3, the Change Dipper.",
    "Oysters: Jay wins 2 for No. 4, the Greater One-upper.",
    "Oysters: Robin wins 2 for No. 6, the Early Lark.",
    "Oysters: Jay wins 1 for No. 6, the Early Lark.",
  ]
  expect [1, 3, 4, 6].map(number => tab.texts(css("#caption-{number} .credit")).join(""))
    == ["", "found by Jay", "found by Jay", "found by Robin"]
  expect headline(tab) == "Robin, pick a letter to swap two neighbors."
  expect tab.count(css(".penciled")) == 0
}

test "prizes are paid one at a time once the waiter has been paid, and then the turn passes" {
  set_time_limit(120s)
  tab = open_table()
  send_for_prizes(tab)
  for (said, robin, jay) in [
    ("The waiter takes 13.", "78", "74"),
    ("Jay wins 2 for No. 3, the Change Dipper.", "78", "74"),
    ("Robin wins 1 for No. 3, the Change Dipper.", "78", "76"),
    ("Jay wins 1 for No. 6, the Early Lark.", "81", "78"),
  ] {
    expect becomes_true(15s, () => headline(tab) == said)
    expect purses(tab) == [robin, jay] and tab.count(css(".swaps, .guess")) == 0
    expect tab.is_visible(css(".purse.jay.moving"))
  }

  wait(3s)
  expect_five_prizes(tab)
}

test "the same prizes are paid if the trip is skipped or reloaded, even between two of them" {
  set_time_limit(240s)
  tab = open_table()
  send_for_prizes(tab)
  if each(false, true) { expect becomes_true(20s, () => purses(tab) == ["79", "76"]) }
  if each(false, true) { tab.press("s") } else { tab.reload() }
  expect_five_prizes(tab)
  tab.reload()
  expect_five_prizes(tab)
}

test "reloads keep the dates of guesses, so only the one from before a line was inked wins" {
  set_time_limit(120s)
  tab = open_table()
  for turn, letter in ['a', 'c', 'h', 'e', 'b', 'd'] {
    if turn == 2 { pencil_in(tab, [(7, "Pipit")]) }
    if turn == 3 { pencil_in(tab, [(5, "Chat")]) }
    tab.reload()
    take_turn(tab, letter, if turn is 0 | 5 { "Clockwise" } else { "Counterclockwise" })
  }

  expect tab.texts(css(".prizes li")) == ["Sorbet: Robin wins 2 for No. 7, the Apologetic Pipit."]
  expect purses(tab) == ["71", "65"]
}

test "pressing things at random breaks nothing" {
  set_time_limit(120s)
  open_table().run_random_steps(30)
}
