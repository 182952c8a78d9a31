import test_tabs { BrowserTab, css, wait }
import ./helpers { full_dots, load_meal, open_table, pencil_in, take_turn }
import ./rules/samples { six_moves }
import ./rules/seating { Seat, Seating }

with test_tabs

fn caption_of(tab: BrowserTab, number: Int) -> List<Text> {
  tab.texts(css("#caption-{number} > *"))
}

test "the Lark's caption fills in as she's watched, and the page doesn't name her before that" {
  tab = open_table()
  expect caption_of(tab, 6)
    == ["6. Unidentified", "Not yet observed", "Not yet inked.", "Not yet inked."]

  // She's the first stop for Robin's saucer, and the fourth for Jay's.
  take_turn(tab, 'e', "Clockwise")
  take_turn(tab, 'd', "Counterclockwise")
  take_turn(tab, 'e', "Clockwise")
  expect caption_of(tab, 6)
    == ["6. Unidentified", "Seen: +5, +1, +5", "Not yet inked.", "Not yet inked."]
  expect not tab.screen().contains("Lark")

  take_turn(tab, 'h', "Counterclockwise")
  expect caption_of(tab, 6)
    == ["6. Early Lark", "Vermis primus", "Pays 5 in the first three stops.", "1 of 3 sightings."]
}

// The Finch is No. 4 on plate 44, and the Babbler on 114. No. 6 is the Mimic on 1, and the Dipper
// on 13.
test "birds that have paid alike have the same captions, as text and on the plate" {
  set_time_limit(120s)
  (plates, numbers) = each(([44, 114], List.filled_by(7, index => index + 1)), ([1, 13], [6]))
  seating = Seating().swapped(0)
  seen = plates.map(plate => {
    tab = open_table(plate: plate)
    take_turn(tab, 'a', "Clockwise")
    wait(2s)
    shown = numbers.map(number => {
      seat = seating.seat_of(number - 1)
      (caption_of(tab, number), full_dots(tab, seat, 0), full_dots(tab, seat, 1))
    })

    if plate is 44 | 114 {
      expect shown.map(caption => caption.0[1])
        == ["−3", "+4", "0", "+1", "+1", "+2", "+1"].map(gift => "Seen: {gift}")
      expect tab.has_text(css("#news"), "Jay covers 5.")
    }

    tab.close()
    shown
  })

  expect seen[0] == seen[1]
}

test "after three moves only the birds with a line in ink have their lines told apart" {
  tab = open_table()
  load_meal(tab, six_moves[..3])
  for number in [1, 3, 4, 6] {
    expect caption_of(tab, number)[2..] == ["Not yet inked.", "Not yet inked."]
  }

  expect [2, 5, 7].map(number => caption_of(tab, number)[2..].join(" ")) == [
    "0 of 3 sightings. As a rule pays 1. She had salad.",
    "Pays 5 when beside a player. 0 of 3 sightings.",
    "0 of 3 sightings. Pays 1 after any bird who paid.",
  ]

  take_turn(tab, 'e', "Counterclockwise")
  expect [1, 3, 4, 6].map(number => caption_of(tab, number)[0])
    == ["1. Lesser Mimic", "3. Change Dipper", "4. Greater One-upper", "6. Early Lark"]
}

test "on a phone nothing spills over, and the bill and the captions are listed" {
  tab = open_table()
  tab.resize(390, 800)
  take_turn(tab, 'b', "Clockwise")
  take_turn(tab, 'g', "Counterclockwise")
  expect not tab.overflows_horizontally(css("html"))
  expect tab.is_visible("Course 3 of 12: Soup, 13 due.")
  expect tab.bounding_box(css(".guide")).width > 300.0
}

test "only the mover's guesses show by the captions" {
  tab = open_table()
  pencil_in(tab, [(6, "Wagtail")])
  expect caption_of(tab, 6)[..2] == ["6. Unidentified", "Widdershins Wagtail?"]
  take_turn(tab, 'a', "Clockwise")
  expect tab.texts(css(".guide .penciled")) == []
  pencil_in(tab, [(3, "Dipper")])
  take_turn(tab, 'c', "Counterclockwise")
  expect tab.texts(css(".guide .penciled")) == ["Widdershins Wagtail?"]
}
