import test_tabs { BrowserTab, becomes_true, css, wait }
import ./helpers {
  headline, load_meal, load_played, open_table, pencil_in, purses, take_turn, tooltip_on,
}
import ./rules/samples { plate_806_after, six_moves }

with test_tabs

test "the saucer travels beak by beak, and then the opponent covers the shortfall" {
  set_time_limit(120s)
  tab = open_table()
  expect tab.is_disabled("Send the saucer") and tab.is_disabled("Skip ahead")
  tab.click("Swap No. 4 and No. 5")
  expect headline(tab) == "Robin swaps No. 4 and No. 5. Which way round?"
  tab.click("Send the saucer")
  expect tab.count(css(".swaps")) == 0 and tab.is_disabled("Counterclockwise")

  for said in [
    "No. 6 puts in 5.", "No. 7 puts in 1.", "No. 1 puts in 1.", "No. 2 puts in 1.", "Jay passes.",
    "No. 3 takes out 3.", "No. 5 passes.", "No. 4 puts in 1.",
    "Aperitif raised 6 of 11: Jay covers 5.",
  ] {
    expect becomes_true(2s, () => headline(tab) == said)
    expect purses(tab) == ["80", "80"]
  }

  // Jay's purse counts down as the coins land.
  expect becomes_true(3s, () => purses(tab)[1] != "80")
  expect purses(tab)[1] > "75" and headline(tab) == "Aperitif raised 6 of 11: Jay covers 5."

  expect becomes_true(3s, () => headline(tab) == "The waiter takes 11.")
  expect becomes_true(2s, () => headline(tab) == "Jay, pick a letter to swap two neighbors.")
  expect purses(tab) == ["80", "75"] and tab.count(css(".swaps")) == 1
}

test "only the last swap that was tried is made, and the opponent pockets an excess" {
  tab = open_table()
  tab.click("Swap No. 1 and No. 2")
  take_turn(tab, 'h', "Clockwise")
  expect tab.texts(css("#news")) == ["Aperitif raised 22 of 11: Jay pockets 11."]
  expect purses(tab) == ["80", "91"]
}

test "the last swap is barred for one turn" {
  tab = open_table()
  take_turn(tab, 'e', "Clockwise")
  expect tab.is_disabled("Swap No. 5 and No. 4") and tab.count(css(".swaps :disabled")) == 1
  take_turn(tab, 'i', "Counterclockwise")
  expect tab.is_enabled("Swap No. 5 and No. 4")
  expect purses(tab) == ["71", "75"]
}

test "resting the pointer on the barred letter says why it's barred" {
  tab = open_table()
  take_turn(tab, 'a', "Clockwise")
  expect tooltip_on(tab, css("label:has(#swap-0)")) == ["Nobody may reverse the last swap."]
}

test "a double click sends the saucer once, and it waits while the tab is hidden" {
  tab = open_table()
  tab.click("Swap No. 4 and No. 5")
  tab.double_click("Send the saucer")
  tab.hide()
  wait(1m)
  tab.show()
  wait(400ms)
  expect headline(tab) == "No. 6 puts in 5."
}

test "a reload keeps the meal, and can't take back a saucer that has been sent" {
  tab = open_table()
  tab.click("Swap No. 6 and No. 7")
  tab.click("Send the saucer")
  tab.reload()
  expect purses(tab) == ["80", "91"] and tab.is_disabled("Swap No. 7 and No. 6")
}

test "a saved meal that can't be read gives way to a new one" {
  tab = open_table()
  tab.store(:tab, "meal", `{"plate":0,"opener":"jay"}`)
  tab.reload()
  expect headline(tab) == "Robin, pick a letter to swap two neighbors."
}

fn forecast(tab: BrowserTab) -> Text { tab.texts(css("#deeds, #forecast")).join(" ") }

test "a forecast stops at a bird that needs a guess, and follows the guesses for free" {
  tab = open_table()
  pencil_in(tab, [(6, "Lark")])
  expect tab.is_disabled("Forecast (3 left)")
  for label in ["Swap No. 1 and No. 2", "Forecast (3 left)"] { tab.click(label) }
  expect forecast(tab)
    == "Forecast: No. 6 puts in 5. The forecast stops at No. 7, who needs a guess."

  pencil_in(tab, [(7, "Lark")])
  expect forecast(tab) == "Forecast: The forecast stops at No. 6, who needs a guess."
  expect tab.count(css("#caption-6 .penciled")) == 0 and tab.is_visible("Forecast (2 left)")
}

test "a wrong guess changes the forecast, but not what the bird does" {
  set_time_limit(120s)
  tab = open_table()
  pencil_in(tab, [
    (1, "Mimic"), (2, "Warbler"), (3, "Dipper"), (4, "One-upper"), (5, "Chat"), (6, "Lark"),
    (7, "Pipit"),
  ])
  for key in ["a", "p"] { tab.press(key) }
  expect forecast(tab)
    == "Forecast: No. 6 puts in 5. No. 7 puts in 1. No. 2 puts in 1. No. 1 puts in 1. Jay passes. "
      + "No. 3 takes out 3. No. 4 puts in 1. No. 5 puts in 5. "
      + "It would raise 11 of 11: Jay would owe nothing."

  pencil_in(tab, [(6, "Wagtail")])
  expect forecast(tab).starts_with("Forecast: No. 6 puts in 1.")
  expect forecast(tab).ends_with("It would raise 7 of 11: Jay would cover 4.")

  tab.press("enter")
  expect headline(tab) == "No. 6 puts in 5." and forecast(tab) == ""
  tab.press("s")
  expect tab.texts(css("#news")) == ["Aperitif raised 11 of 11: Jay owes nothing."]
  expect tab.count(css(".penciled")) == 0 and tab.is_visible("Forecast (3 left)")
}

test "a fourth forecast is refused, even after a reload, but its move can be sent" {
  tab = open_table()
  for key in ["a", "p", "space", "p", "space", "b", "p"] { tab.press(key) }
  for _ in 0..2 {
    for key in ["c", "p"] { tab.press(key) }
    expect tab.is_visible("Only three different moves may be forecast in a turn.")
    expect tab.is_visible("Forecast so far: a clockwise, a counterclockwise, b clockwise.")
    expect forecast(tab) == "" and tab.is_visible("Forecast (0 left)")
    tab.reload()
  }

  tab.press("a")
  expect forecast(tab) == "Forecast: The forecast stops at No. 6, who needs a guess."
  for key in ["c", "enter"] { tab.press(key) }
  expect headline(tab) == "No. 6 puts in 5."
}

test "a forecast takes a named bird by its name" {
  tab = open_table()
  load_meal(tab, six_moves[..4])
  for key in ["b", "space", "p"] { tab.press(key) }
  expect forecast(tab)
    == "Forecast: Greater One-upper puts in 1. The forecast stops at No. 5, who needs a guess."
  pencil_in(tab, [(2, "Warbler"), (5, "Chat"), (7, "Pipit")])
  expect forecast(tab).ends_with("It would raise 6 of 15: Jay would cover 9.")
}

fn middle(tab: BrowserTab, target: Str) -> F64 {
  box = tab.bounding_box(target)
  box.x + box.width / 2.0
}

test "after coffee, Dine again and the key's button are centered together in every layout" {
  tab = open_table()
  load_played(tab, plate_806_after(12))
  for (width, height) in [(1280, 800), (900, 700), (1366, 650), (390, 800)] {
    tab.resize(width, height)
    for label in ["Dine again", "Key and guesses"] {
      expect (middle(tab, label) - middle(tab, css(".turn"))).abs() < 1.0
    }
  }
}
