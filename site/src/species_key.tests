import test_tabs { css, role }
import ./helpers { headline, load_meal, open_table }
import ./rules/course { Move }

with test_tabs

test "the key gives all twelve species in one order, before, during and after the meal" {
  tab = open_table()
  tab.click("Key and guesses")
  entries = tab.texts(css(".entry"))
  expect tab.texts(css(".entry .name")) == Species.all.map(bird => "{bird.title}")
  expect entries[5]
    == "Early Lark Vermis primus Pays 5 in the first three stops. Pays 1 when kept waiting."

  for key in ["escape", "a", "enter", "k"] { tab.press(key) }
  expect tab.texts(css(".entry")) == entries

  load_meal(tab, List.filled_by(12, turn => Move { gap: turn % 9, direction: :clockwise }))
  tab.click("Key and guesses")
  expect tab.texts(css(".entry")) == entries
}

test "no key that's pressed in the key tries or sends a move, even Enter held as it closes" {
  tab = open_table()
  for key in ["e", "k", "a", "right", "space", "enter"] { tab.press(key) }
  tab.focus("Back to the table")
  tab.key_down("enter")
  tab.key_repeat("enter")
  tab.key_up("enter")
  expect not tab.is_visible(role(:dialog)) and tab.is_checked("Clockwise")
  expect headline(tab) == "Robin swaps No. 4 and No. 5. Which way round?"
}
