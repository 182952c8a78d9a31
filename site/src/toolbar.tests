import test_tabs { css, role, wait }
import ./helpers { headline, open_table, purses, take_turn }

with test_tabs

test "the rules open from the keyboard, and no move is made behind them" {
  tab = open_table()
  tab.press("e")
  tab.press_in("How to play", "enter")
  expect tab.is_visible(role(:dialog))
  for key in ["a", "enter", "escape"] { tab.press(key) }
  expect not tab.is_visible(role(:dialog))
  expect headline(tab) == "Robin swaps No. 4 and No. 5. Which way round?"

  for key in ["h", "enter", "s"] { tab.press(key) }
  expect purses(tab) == ["80", "91"]
}

test "a meal that has begun isn't given up without asking" {
  tab = open_table()
  take_turn(tab, 'e', "Clockwise")
  tab.click("New meal")
  tab.click("Stay")
  expect purses(tab) == ["80", "75"]
}

test "leaving while the saucer travels clears the table, and the other player opens" {
  set_time_limit(120s)
  tab = open_table()
  take_turn(tab, 'e', "Clockwise")
  for key in ["a", "enter"] { tab.press(key) }
  tab.click("New meal")
  tab.click("Leave")
  for _ in 0..2 {
    expect headline(tab) == "Jay, pick a letter to swap two neighbors."
    expect tab.is_visible("580 coins: 580 in purses, 0 in the saucer, 0 with the waiter.")
    tab.reload()
  }
}

test "birdsong can be turned on halfway through choosing a move" {
  tab = open_table()
  tab.press("e")
  tab.click("Birdsong")
  tab.press("enter")
  wait(2s)
  tab.press("s")
  expect purses(tab) == ["80", "75"]
  tab.click("Silence")
  expect tab.is_visible("Birdsong")
}

test "after a look at the rules, Enter sends the saucer" {
  tab = open_table()
  tab.press("e")
  tab.click("How to play")
  tab.click("Back to the table")
  tab.press("enter")
  expect not tab.is_visible(role(:dialog))
  expect headline(tab) == "No. 6 puts in 5."
}

test "the rules explain the dots, the key, forecasts, prizes and calling for coffee" {
  tab = open_table()
  tab.click("How to play")
  expect tab.texts(css("dialog b"))[3..] == ["The key", "A forecast", "Prizes.", "Call for coffee"]
  expect tab.has_text(role(:dialog), "the dots on a blank line count the sightings of that side")
}
