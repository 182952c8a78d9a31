import test_tabs { BrowserTab, becomes_true, css, role }
import ./helpers { headline, load_meal, open_table, purses }
import ./rules/course { Move }

with test_tabs

test "both players can take their turns from the keyboard" {
  tab = open_table()
  for key in ["e", "enter", "s"] { tab.press(key) }
  expect purses(tab) == ["80", "75"]
  for key in ["left", "left", "left", "space", "enter", "s"] { tab.press(key) }
  expect purses(tab) == ["71", "75"]
}

test "with no swap tried, an arrow tries the one on that side of the mover" {
  (arrow, letter, neighbor) = each(("right", "#swap-6", "No. 6"), ("left", "#swap-5", "No. 5"))
  tab = open_table()
  tab.press(arrow)
  expect tab.is_checked(css(letter))
  expect headline(tab) == "Robin changes places with {neighbor}. Which way round?"
}

test "no key reverses the last swap" {
  tab = open_table()
  for key in ["e", "enter", "s", "e", "enter"] { tab.press(key) }
  expect headline(tab) == "Jay, pick a letter to swap two neighbors."
  expect tab.is_visible("Nobody may reverse the last swap.")
  for key in ["d", "right"] { tab.press(key) }
  expect tab.is_checked(css("#swap-5"))
  tab.press("left")
  expect tab.is_checked(css("#swap-3"))
}

test "keys pressed while the saucer travels don't make the next player's move" {
  tab = open_table()
  for key in ["e", "enter", "enter", "a", "right", "space", "enter", "s", "enter"] {
    tab.press(key)
  }

  expect headline(tab) == "Jay, pick a letter to swap two neighbors."
  expect tab.is_checked("Clockwise") and purses(tab) == ["80", "75"]
}

test "the keys go on working between clicks" {
  tab = open_table()
  tab.click("Swap Robin and No. 6")
  expect headline(tab) == "Robin changes places with No. 6. Which way round?"
  tab.click("Counterclockwise")
  for key in ["right", "space", "enter"] { tab.press(key) }
  tab.click("Skip ahead")
  expect purses(tab) == ["80", "91"]
  for key in ["a", "enter"] { tab.press(key) }
  expect headline(tab) == "No. 3 passes."
}

test "Enter on a notice's Dismiss button dismisses it, and doesn't make the move" {
  tab = open_table()
  for key in ["e", "enter", "s", "d", "e"] { tab.press(key) }
  expect tab.is_visible("Nobody may reverse the last swap.")
  tab.press_in("Dismiss", "enter")
  expect headline(tab) == "Jay swaps No. 3 and No. 5. Which way round?"
  expect becomes_true(1s, () => not tab.is_visible("Nobody may reverse the last swap."))
}

// Starts again with as many buttons as there can be. Jay is trying a swap, and a notice is showing.
fn set_busy_table(tab: BrowserTab) {
  load_meal(tab, [Move { gap: 4, direction: :clockwise }])
  for key in ["d", "e"] { tab.press(key) }
}

// These are read from the page, so that a button that's added later is tested too.
fn button_labels(tab: BrowserTab) -> List<Text> {
  set_busy_table(tab)
  labels = tab.texts(css("button:enabled"))
  expect labels.size >= 5
  labels
}

fn button(label: Str) -> Text { css("button", text: label) }

test "on any button, Enter and Space do just what a click does" {
  set_time_limit(240s)
  tab = open_table()
  for label in button_labels(tab) {
    set_busy_table(tab)
    tab.click(button(label))
    clicked = tab.screen()
    for key in ["enter", "space"] {
      set_busy_table(tab)
      tab.press_in(button(label), key)
      expect tab.screen() == clicked
    }
  }
}

test "once any button has done its work, Space and Enter are the game's again" {
  set_time_limit(240s)
  tab = open_table()
  var keeping_the_keys = List<Text>()
  for label in button_labels(tab) {
    for way_out in ways_out_of(tab, label) {
      set_busy_table(tab)
      tab.click(button(label))
      if way_out == "escape" { tab.press("escape") } else { tab.click(way_out) }
      if not answers_to_keys(tab) { keeping_the_keys.push("{label}, then {way_out}") }
    }
  }

  expect keeping_the_keys == []
}

// Escape, and the buttons of any dialog that this button opens. Those for guessing leave it open.
fn ways_out_of(tab: BrowserTab, label: Str) -> List<Text> {
  set_busy_table(tab)
  tab.click(button(label))
  var ways: List<Text> = ["escape"]
  if tab.is_visible(role(:dialog)) {
    ways += tab.texts(css("dialog button:not(.toasts *, [role=tab], [role=tabpanel] *)"))
  }

  ways
}

// No letter is pressed, since that would move the focus.
fn answers_to_keys(tab: BrowserTab) -> Bool {
  if tab.is_enabled("Skip ahead") { tab.press("s") }
  tab.press("space")
  tab.is_checked("Counterclockwise") and tab.count(css("button:focus")) == 0
}
