// Reloads of a meal that the page dealt for itself, with nothing usable saved beforehand.
import test_tabs { BrowserTab, TestColor, css, open_blank_tab, wait }
import ./helpers { color_on_plate }
import ./plate/layout

with test_tabs

// The color of each seat's breast. Plumage is dealt by the plate's number, as the species are.
fn plumage_seen(tab: BrowserTab) -> List<TestColor> {
  wait(400ms)
  List.filled_by(9, seat => {
    feet = layout.perch(seat)
    color_on_plate(tab, feet.x + 27.0 * layout.facing(seat), feet.y - 44.0)
  })
}

test "a reload before the first move keeps the plate that was dealt" {
  set_time_limit(120s)
  tab = open_blank_tab()
  if each(false, true) { tab.store(:tab, "meal", "not a meal") }
  tab.set_reduced_motion(true)
  tab.visit("/")
  tab.set_frame_rate(5)
  dealt = plumage_seen(tab)
  tab.reload()
  expect plumage_seen(tab) == dealt

  tab.click("New meal")
  dealt_again = plumage_seen(tab)
  expect dealt_again != dealt
  tab.reload()
  expect plumage_seen(tab) == dealt_again
}
