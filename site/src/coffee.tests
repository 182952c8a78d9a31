import test_tabs { BrowserTab, becomes_true, css }
import ./helpers {
  bill, click_dialog_margin, headline, load_meal, load_played, open_table, pencil_in, purses,
}
import ./rules/samples { jays_guesses, plate_806_after, six_moves }

with test_tabs

fn is_asking(tab: BrowserTab) -> Bool { tab.is_visible("Do you both agree to call for coffee?") }

fn call(tab: BrowserTab) {
  for label in ["Call for coffee", "We both agree"] { tab.click(label) }
}

fn open_after(turns: Int) -> BrowserTab {
  tab = open_table()
  load_meal(tab, six_moves[..turns])
  tab
}

test "Fruit, Coffee and the verdict follow a call, reloaded or not, and the next meal is whole" {
  set_time_limit(240s)
  tab = open_after(4)
  reloads = each(false, true)
  call(tab)
  if reloads { tab.reload() }
  expect bill(tab) == "Course 5 of 6: Fruit, 12 due." and tab.is_disabled("Call for coffee")
  expect tab.texts(css(".call")) == [
    "Robin called for coffee during Fish. "
      + "The waiter struck off Fish, Sorbet, Roast, Salad, Cheese and Pudding.",
  ]

  for (letter, way, news) in [
    ("b", "Counterclockwise", "Fruit raised 6 of 12: Jay covers 6."),
    ("d", "Clockwise", "Coffee raised 6 of 12: Robin covers 6."),
  ] {
    tab.click(way)
    for key in [letter, "enter"] { tab.press(key) }
    if reloads { tab.reload() } else { tab.press("s") }
    expect tab.texts(css("#news")) == [news]
  }

  expect headline(tab) == "Robin wins, 72 to 68." and not tab.is_visible("Call for coffee")
  expect tab.is_visible("580 coins: 508 in purses, 0 in the saucer, 72 with the waiter.")
  tab.click("Dine again")
  if reloads { tab.reload() }
  expect bill(tab) == "Course 1 of 12: Aperitif, 11 due." and tab.is_enabled("Call for coffee")
}

test "the caller keeps the turn, the swap, the guesses and the forecasts, at the new price" {
  set_time_limit(120s)
  tab = open_after(4)
  pencil_in(tab, [(2, "Warbler"), (5, "Chat"), (7, "Pipit")])
  for key in ["b", "space", "p"] { tab.press(key) }
  expect tab.texts(css("#forecast")) == ["It would raise 6 of 15: Jay would cover 9."]
  call(tab)
  expect tab.texts(css("#forecast")) == ["It would raise 6 of 12: Jay would cover 6."]
  expect tab.texts(css(".guide .penciled"))
    == ["Salad Warbler?", "Fawning Chat?", "Apologetic Pipit?"]
  expect tab.is_checked(css("#swap-1")) and tab.is_checked("Counterclockwise")
  expect tab.is_visible("Forecast (2 left)") and tab.is_disabled(css("#swap-4"))
}

test "a call that's declined changes nothing" {
  set_time_limit(120s)
  tab = open_after(4)
  tab.press("w")
  expect tab.is_visible(
    "Fruit and Coffee come next. Fish, Sorbet, Roast, Salad, Cheese and Pudding will be struck off. "
      + "This can't be taken back."
  )
  tab.click("Keep dining")
  for key in ["w", "escape", "w"] { tab.press(key) }
  expect is_asking(tab)
  tab.reload()
  expect bill(tab) == "Course 5 of 12: Fish, 15 due." and tab.is_enabled("Call for coffee")
}

test "w does nothing during a trip, in the key, after a call or once Fruit is due" {
  set_time_limit(120s)
  tab = open_after(4)
  for key in ["k", "w", "escape", "b", "enter", "w", "s"] {
    tab.press(key)
    expect not is_asking(tab)
  }

  expect bill(tab) == "Course 6 of 12: Sorbet, 15 due."
  for meal in [plate_806_after(3, call_after: 3), plate_806_after(10)] {
    load_played(tab, meal)
    tab.press("w")
    expect not is_asking(tab) and tab.is_disabled("Call for coffee")
  }
}

test "the player who moves second is told that their course comes first, and calls by keyboard" {
  set_time_limit(120s)
  tab = open_after(3)
  for key in ["e", "space", "w"] { tab.press(key) }
  expect tab.is_visible(
    "Fruit and Coffee come after Oysters, so that you have equal turns. "
      + "Fish, Sorbet, Roast, Salad, Cheese and Pudding will be struck off. This can't be taken back."
  )
  for key in ["tab", "enter"] { tab.press(key) }
  expect bill(tab) == "Course 4 of 6: Oysters, 13 due." and tab.is_enabled("Send the saucer")
  for key in ["enter", "s"] { tab.press(key) }
  expect bill(tab) == "Course 5 of 6: Fruit, 12 due." and purses(tab) == ["78", "74"]
}

test "neither a held Enter nor a stray key agrees to the call, or moves behind the question" {
  set_time_limit(120s)
  tab = open_table()
  tab.press("e")
  tab.focus("Call for coffee")
  tab.key_down("enter")
  for _ in 0..3 { tab.key_repeat("enter") }
  tab.key_up("enter")

  tab.press("w")
  click_dialog_margin(tab)
  for key in ["w", "a", "space", "enter"] { tab.press(key) }
  tab.click("Keep dining")
  expect headline(tab) == "Robin swaps No. 4 and No. 5. Which way round?"
  expect bill(tab) == "Course 1 of 12: Aperitif, 11 due." and tab.is_checked("Clockwise")
}

test "w does nothing behind How to play, even after a click on its bare margin" {
  tab = open_table()
  tab.click("How to play")
  click_dialog_margin(tab)
  tab.press("w")
  expect not is_asking(tab)
}

test "no verdict shows until the last of Coffee's prizes has landed" {
  set_time_limit(120s)
  tab = open_table()
  load_played(tab, plate_806_after(3, guesses: jays_guesses, call_after: 2))
  for key in ["e", "space", "enter"] { tab.press(key) }
  for (said, jay) in [
    ("Jay wins 2 for No. 3, the Change Dipper.", "75"),
    ("Jay wins 2 for No. 4, the Greater One-upper.", "77"),
    ("Jay wins 2 for No. 6, the Early Lark.", "79"),
  ] {
    expect becomes_true(15s, () => headline(tab) == said)
    expect purses(tab) == ["79", jay] and bill(tab) == "Course 4 of 4: Coffee, paid."
    expect not tab.is_visible("Dine again") and tab.is_enabled("Skip ahead")
  }

  expect becomes_true(3s, () => headline(tab) == "Jay wins, 81 to 79.")
  expect tab.is_visible("580 coins: 540 in purses, 0 in the saucer, 40 with the waiter.")
  expect tab.texts(css(".prizes li"))[2..] == ["Coffee: Jay wins 2 for No. 6, the Early Lark."]
  expect tab.is_visible("7. Apologetic Pipit") and tab.count(css("#caption-7 .credit")) == 0
}

test "a call before the first move outlasts a reload, and every caption is filled in after coffee" {
  set_time_limit(120s)
  tab = open_table()
  call(tab)
  tab.reload()
  expect bill(tab) == "Course 1 of 2: Fruit, 12 due."
  for key in ["a", "enter", "s", "c", "space", "enter", "s"] { tab.press(key) }
  expect headline(tab) == "Robin wins, 81 to 79." and tab.count(css(".blank")) == 0
}

test "after a call before the first move, New meal asks nothing and clears the call" {
  tab = open_table()
  call(tab)
  expect tab.count(css(".call")) == 1
  tab.click("New meal")
  expect not tab.is_visible(css("dialog[open]")) and tab.count(css(".call")) == 0
  expect bill(tab) == "Course 1 of 12: Aperitif, 11 due."
  expect headline(tab) == "Jay, pick a letter to swap two neighbors."
}
