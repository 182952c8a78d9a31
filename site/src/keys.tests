import test_tabs { BrowserTab, becomes_true, css }
import ./helpers { button_names, headline, open_busy_table, open_table, purses }

with test_tabs

test "both players can take their turns from the keyboard" {
  tab = open_table()
  for key in ["e", "enter", "s"] { tab.press(key) }
  expect purses(tab) == ["80", "75"]
  for key in ["left", "left", "left", "space", "enter", "s"] { tab.press(key) }
  expect purses(tab) == ["71", "75"]
}

test "no key reverses the last swap" {
  tab = open_table()
  for key in ["e", "enter", "s", "e", "enter"] { tab.press(key) }
  expect headline(tab) == "Jay, pick a letter to swap two neighbors."
  expect tab.is_visible("Nobody may reverse the last swap.")
  for key in ["d", "right"] { tab.press(key) }
  expect tab.is_checked(css("#swap-5"))
  tab.press("left")
  expect tab.is_checked(css("#swap-3"))
}

test "keys pressed while the saucer travels don't make the next player's move" {
  tab = open_table()
  for key in ["e", "enter", "enter", "a", "right", "space", "enter", "s", "enter"] {
    tab.press(key)
  }

  expect headline(tab) == "Jay, pick a letter to swap two neighbors."
  expect tab.is_checked("Clockwise") and purses(tab) == ["80", "75"]
}

test "the keys go on working between clicks" {
  tab = open_table()
  tab.click("Swap Robin and No. 6")
  expect headline(tab) == "Robin changes places with No. 6. Which way round?"
  tab.click("Counterclockwise")
  for key in ["right", "space", "enter"] { tab.press(key) }
  tab.click("Skip ahead")
  expect purses(tab) == ["80", "91"]
  for key in ["a", "enter"] { tab.press(key) }
  expect headline(tab) == "No. 3 passes."
}

test "Enter on a notice's Dismiss button dismisses it, and doesn't make the move" {
  tab = open_table()
  for key in ["e", "enter", "s", "d", "e"] { tab.press(key) }
  expect tab.is_visible("Nobody may reverse the last swap.")
  tab.press_in("Dismiss", "enter")
  expect headline(tab) == "Jay swaps No. 3 and No. 5. Which way round?"
  expect becomes_true(1s, () => not tab.is_visible("Nobody may reverse the last swap."))
}

fn screen_after(step: fn(BrowserTab)) -> Text {
  tab = open_busy_table()
  step(tab)
  screen = tab.screen()
  tab.close()
  screen
}

test "on any button, Enter and Space do just what a click does" {
  set_time_limit(240s)
  names = button_names(open_busy_table())
  expect names.has("Send the saucer") and names.has("Dismiss")
  for name in names {
    clicked = screen_after(tab => tab.click(name))
    for key in ["enter", "space"] {
      expect (name, key, screen_after(tab => tab.press_in(name, key))) == (name, key, clicked)
    }
  }
}
