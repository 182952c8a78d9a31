import test_tabs { BrowserTab, css, open_blank_tab, open_tab, role, wait }
import ../helpers { bill, headline, open_table, purses, take_turn }

with test_tabs

// Loads the page from this copy of the tab's storage, as a browser may after Back.
fn come_back_with(tab: BrowserTab, old_copy: Str?) {
  tab.store(:tab, "meal", old_copy, is_heard: false)
  tab.reload()
}

test "an old copy of the tab's storage can't take back a saucer that has been sent" {
  tab = open_table()
  old_copy = tab.stored(:tab, "meal")
  for key in ["h", "enter"] { tab.press(key) }
  come_back_with(tab, old_copy)
  expect purses(tab) == ["80", "91"]
}

test "two tabs that begin with the same meal play it apart, turn and turn about" {
  set_time_limit(120s)
  tab = open_table()
  old_copy = tab.stored(:tab, "meal")
  twin = open_blank_tab()
  twin.store(:tab, "meal", old_copy)
  twin.visit("/")
  take_turn(tab, 'h', "Clockwise")
  take_turn(twin, 'e', "Clockwise")
  come_back_with(tab, old_copy)
  twin.reload()
  expect purses(tab) == ["80", "91"] and purses(twin) == ["80", "75"]
}

test "a move that couldn't be saved isn't played again, and the players may start a new meal" {
  tab = open_table()
  tab.set_storage_full(true)
  take_turn(tab, 'h', "Clockwise")
  tab.reload()
  tab.set_storage_full(false)
  for key in ["e", "enter"] { tab.press(key) }
  tab.reload()
  expect tab.has_text(role(:alert), "This tab has a later meal") and purses(tab) == []

  tab.click("New meal")
  tab.reload()
  expect headline(tab) == "Jay, pick a letter to swap two neighbors."
}

test "a backup is dropped after 30 days, and nothing else is" {
  tab = open_blank_tab()
  for (name, day) in [("meal-of-tab-old", 29), ("meal-of-tab-recent", 31), ("other", 1)] {
    saved_at = "2027-01-{day.zero_pad(2)}T09:00:00Z"
    tab.store(:local, name, "\{\"number\":1,\"is_showing\":false,\"saved_at\":\"{saved_at}\"}")
  }

  tab.visit("/")
  expect ["meal-of-tab-old", "meal-of-tab-recent", "other"].map(
    name => tab.stored(:local, name) is none
  ) == [true, false, false]
}

// The game wrote this on 2027-01-08. Robin had penciled Lark on No. 6, and four moves were made.
// Robin had then penciled Chat on No. 5, forecast b counterclockwise, and called for coffee.
const earlier_save = `{"plate":806,"opener":"robin","moves":[{"gap":0,"direction":"clockwise"},`
  + `{"gap":2,"direction":"counterclockwise"},{"gap":7,"direction":"counterclockwise"},`
  + `{"gap":4,"direction":"counterclockwise"}],"guesses":[`
  + `{"birds":[null,null,null,null,null,"lark",null]},`
  + `{"birds":[null,null,null,null,null,null,null]},`
  + `{"birds":[null,null,null,null,null,"lark",null]},`
  + `{"birds":[null,null,null,null,null,null,null]}],`
  + `"pencil":{"revised":{"birds":[null,null,null,null,"chat",null,null]},`
  + `"forecast_moves":[{"gap":1,"direction":"counterclockwise"}]},"called_in":4,`
  + `"stamp":{"tab":"05ec7645-def6-4b80-933a-31e87b7da24b","number":8}}`

test "a meal that an earlier version saved opens with its prize, guess, forecast and call" {
  tab = open_blank_tab()
  tab.store(:tab, "meal", earlier_save)
  tab.visit("/")
  expect bill(tab) == "Course 5 of 6: Fruit, 12 due." and purses(tab) == ["80", "74"]
  expect tab.texts(css("#caption-5 .penciled")) == ["Fawning Chat?"]
  expect tab.texts(css("#caption-6 .credit")) == ["found by Robin"]
  expect tab.is_visible("Forecast (2 left)")
}
