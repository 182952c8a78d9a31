import test_tabs { becomes_true, css, wait }
import ./helpers { headline, open_table, purses, take_turn }

with test_tabs

test "the saucer travels beak by beak, and then the opponent covers the shortfall" {
  set_time_limit(120s)
  tab = open_table()
  expect tab.is_disabled("Send the saucer") and tab.is_disabled("Skip ahead")
  tab.click("Swap No. 4 and No. 5")
  expect headline(tab) == "Robin swaps No. 4 and No. 5. Which way round?"
  tab.click("Send the saucer")
  expect tab.count(css(".swaps")) == 0 and tab.is_disabled("Counterclockwise")

  for said in [
    "No. 6 puts in 5.", "No. 7 puts in 1.", "No. 1 puts in 1.", "No. 2 puts in 1.", "Jay passes.",
    "No. 3 takes out 3.", "No. 5 passes.", "No. 4 puts in 1.",
    "Aperitif raised 6 of 11: Jay covers 5.",
  ] {
    expect becomes_true(2s, () => headline(tab) == said)
    expect purses(tab) == ["80", "80"]
  }

  // Jay's purse counts down as the coins land.
  expect becomes_true(3s, () => purses(tab)[1] != "80")
  expect purses(tab)[1] > "75" and headline(tab) == "Aperitif raised 6 of 11: Jay covers 5."

  expect becomes_true(3s, () => headline(tab) == "The waiter takes 11.")
  expect becomes_true(2s, () => headline(tab) == "Jay, pick a letter to swap two neighbors.")
  expect purses(tab) == ["80", "75"] and tab.count(css(".swaps")) == 1
}

test "only the last swap that was tried is made, and the opponent pockets an excess" {
  tab = open_table()
  tab.click("Swap No. 1 and No. 2")
  take_turn(tab, 'h', "Clockwise")
  expect tab.texts(css("#news")) == ["Aperitif raised 22 of 11: Jay pockets 11."]
  expect purses(tab) == ["80", "91"]
}

test "the last swap is barred for one turn" {
  tab = open_table()
  take_turn(tab, 'e', "Clockwise")
  expect tab.is_disabled("Swap No. 5 and No. 4") and tab.count(css(".swaps :disabled")) == 1
  take_turn(tab, 'i', "Counterclockwise")
  expect tab.is_enabled("Swap No. 5 and No. 4")
  expect purses(tab) == ["71", "75"]
}

test "a double click sends the saucer once, and it waits while the tab is hidden" {
  tab = open_table()
  tab.click("Swap No. 4 and No. 5")
  tab.double_click("Send the saucer")
  tab.hide()
  wait(1m)
  tab.show()
  wait(400ms)
  expect headline(tab) == "No. 6 puts in 5."
}

test "a reload keeps the meal, and can't take back a saucer that has been sent" {
  tab = open_table()
  tab.click("Swap No. 6 and No. 7")
  tab.click("Send the saucer")
  tab.reload()
  expect purses(tab) == ["80", "91"] and tab.is_disabled("Swap No. 7 and No. 6")
}

test "a saved meal that can't be read gives way to a new one" {
  tab = open_table()
  tab.store(:tab, "meal", `{"plate":0,"opener":"jay"}`)
  tab.reload()
  expect headline(tab) == "Robin, pick a letter to swap two neighbors."
}
