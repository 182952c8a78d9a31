// The claims stop at the brush. These count the coins that can really be seen on the canvas.
import test_tabs { BrowserTab, becomes_true, wait }
import ../helpers {
  color_on_plate, headline, is_gold, load_meal, open_table, send_for_prizes, take_turn,
}
import ../rules/course { Move }
import ./bill

with test_tabs

// Birds and the saucer are put straight in their places, and a coin is a few pixels thick.
fn open_close_up() -> BrowserTab {
  tab = open_table()
  tab.resize(1280, 800, pixel_ratio: 2.0)
  tab.set_reduced_motion(true)
  tab.reload()
  tab
}

// Adds up the height of each stack whose top shows. A stack that's lower than the one in front of
// it can't be seen, so behind the first row only full stacks count.
fn seen_in_pile(tab: BrowserTab, at: Point, columns: Int = 4) -> Int {
  var seen = 0
  for row in 0..3 {
    for column in 0..columns {
      foot = at + Point(F64(column * 13 + row % 2 * 6 - 22), F64(7 - row * 9))
      lowest = if row == 0 { 1 } else { 10 }
      for height in lowest..=10 {
        if is_coin_face(tab, foot - Point(0.0, F64(height - 1) * 1.6)) {
          seen += height
          break
        }
      }
    }
  }

  seen
}

// Whether this is the very middle of a coin's face, inside its ring. The samples are less than a
// pixel apart, so that they can't miss the ring.
fn is_coin_face(tab: BrowserTab, at: Point) -> Bool {
  for rise in [-0.8, -0.4, 0.0, 0.4, 0.8] {
    color = color_on_plate(tab, at.x, at.y + rise)
    if (color.g - 0xd0).abs() > 8 or (color.b - 0x78).abs() > 10 { return false }
  }

  true
}

fn purse_at(seat: Int) -> Point { round_table(F64(seat), layout.purse_radii) }

test "every coin in every pile can be seen, in front of its owner" {
  set_time_limit(120s)
  tab = open_close_up()

  // The Pipit pays 4, the Lark, Mimic and Warbler 5 each, the Dipper takes 3, the One-upper pays 1
  // and the Chat 5. That's 22, so Jay pockets 11.
  take_turn(tab, 'h', "Clockwise")
  wait(400ms)
  expect List.filled_by(9, seat => seen_in_pile(tab, purse_at(seat)))
    == [55, 55, 91, 63, 59, 55, 80, 56, 55]
  expect seen_in_pile(tab, layout.till) == 11
}

test "the saucer hides none of the purse that it waits beside" {
  set_time_limit(120s)
  tab = open_close_up()
  take_turn(tab, 'h', "Clockwise")
  tab.click("Swap Jay and No. 3")
  wait(400ms)
  expect seen_in_pile(tab, purse_at(3)) == 91
}

test "all of a purse that has outgrown three rows of four can be seen" {
  set_time_limit(120s)
  tab = open_close_up()
  var moves = [7, 3, 2, 8, 1, 3, 8, 4, 0, 1, 0].map(gap => Move { gap, direction: :clockwise })
  moves[1].direction = :counterclockwise
  load_meal(tab, moves)
  wait(400ms)

  // Jay's rows have grown by two stacks to the left, away from the saucer.
  expect seen_in_pile(tab, purse_at(5) - Point(26.0, 0.0), columns: 6) == 151
}

fn is_within(point: Point, center: Point, radii: Point) -> Bool {
  ((point.x - center.x) / radii.x).hypot((point.y - center.y) / radii.y) < 1.0
}

// Seven birds can't put in more than 35.
test "in the fullest saucer, no coin's middle is under the badge or under another coin" {
  place = F64(each(0..36)) / 4.0
  numerals = each(Numerals.all)
  for coin in 0..35 {
    at = in_saucer(place, coin)
    expect not is_within(at, badge(place, numerals), badge_radii(numerals))
    for later in coin + 1..35 {
      expect not is_within(at, in_saucer(place, later), Point(5.4, 3.2))
    }
  }
}

test "the saucer's badge keeps off the bill's price, all the way round" {
  numerals = each(Numerals.all)
  for tenth in 0..90 {
    at = badge(F64(tenth) / 10.0, numerals)

    // A price is under three times as wide as its type's size, and the bill is slightly tilted.
    (middle, reach) = (layout.bill + Point(0.0, bill.price_line), numerals.price * 1.45)
    nearest = Point(
      at.x.clamp(middle.x - reach, middle.x + reach),
      at.y.clamp(middle.y - numerals.price, middle.y + 2.0),
    )
    expect not is_within(nearest, at, badge_radii(numerals))
  }
}

// The letters keep their size as the plate shrinks. This is one on a phone that's 360 pixels wide.
const letter_radii = Point(27.0, 27.0)

// Whether the saucer, with as many coins as it can have, or a swap's letter lies over this point.
fn is_covered(point: Point, saucer: F64) -> Bool {
  is_within(point, round_table(saucer, layout.saucer_radii), china_radii)
    or Numerals.all.any(size => is_within(point, badge(saucer, size), badge_radii(size)))
    or List
      .filled_by(35, coin => in_saucer(saucer, coin))
      .any(coin => is_within(point, coin, Point(5.4, 3.2)))
    or List
      .filled_by(9, gap => layout.swap_mark(gap))
      .any(letter => is_within(point, letter, letter_radii))
}

fn is_in_plain_sight(pile: Pile, count: Size, seat: Int, saucer_seat: Int) -> Bool {
  moving = Motion { diners: List.filled(9, F64(seat)), saucer: F64(saucer_seat), is_reduced: true }
  for index in 0..count.ceil_div(10) {
    foot = foot_of(pile, count, index, moving)
    if not is_within(foot, layout.center, layout.table_radii) { return false }
    for across in [-4.0, 0.0, 4.0] {
      if is_covered(foot + Point(across, -9.0 * 1.6), moving.saucer) { return false }
    }
  }

  true
}

// The Dipper never pays, so a player's six saucers bring at most 180, and their 80 go on the
// prices. Prizes bring at most 14 more.
test "every stack stands on the cloth with its top showing, at any seat and any size of pile" {
  (pile, most) = each((Pile.purse(0), 194), (Pile.till, 160))
  var hidden = List<Text>()
  for seat in 0..9 {
    for saucer_seat in 0..9 {
      for count in 1..=most {
        if not is_in_plain_sight(pile, count, seat, saucer_seat) {
          hidden.push("{count} at seat {seat}, saucer at {saucer_seat}")
          break
        }
      }
    }
  }

  expect hidden == []
}

fn seen_in_saucer(tab: BrowserTab, seat: Int) -> Int {
  List.filled_by(26, coin => is_gold(tab, in_saucer(F64(seat), coin))).count(is_seen => is_seen)
}

test "the saucer shows each coin that has gone in, however full it gets" {
  set_time_limit(120s)
  tab = open_close_up()
  for key in ["h", "enter"] { tab.press(key) }

  // Each diner is caught after the saucer has come, and before any coin has flown.
  for (said, seat, count) in [
    ("No. 6 puts in 5.", 8, 4),
    ("Jay passes.", 2, 19),
    ("No. 4 puts in 1.", 4, 16),
    ("Aperitif raised 22 of 11: Jay pockets 11.", 2, 22),
  ] {
    expect becomes_true(10s, () => headline(tab) == said)
    wait(200ms)
    expect seen_in_saucer(tab, seat) == count
  }
}

test "a coin that has left its purse is seen in the air, and then in the saucer" {
  set_time_limit(120s)
  tab = open_close_up()
  for key in ["e", "enter"] { tab.press(key) }
  expect becomes_true(10s, () => headline(tab) == "No. 7 puts in 1.")
  tab.set_frame_rate(20)

  // The Pipit's one coin rises to just under her beak.
  top_of_arc = Point(605.0, 136.0)
  expect not is_gold(tab, top_of_arc) and seen_in_pile(tab, purse_at(8)) == 60

  // It's there for only a frame, which `becomes_true` could pass over.
  for _ in 0..14 {
    if not is_gold(tab, top_of_arc) { wait(50ms) }
  }

  expect is_gold(tab, top_of_arc)
  expect (seen_in_pile(tab, purse_at(8)), seen_in_saucer(tab, 8)) == (59, 5)
  wait(300ms)
  expect not is_gold(tab, top_of_arc) and seen_in_saucer(tab, 8) == 6
}

test "a prize's coins leave the waiter's pile for the winner's" {
  set_time_limit(240s)
  tab = open_close_up()
  send_for_prizes(tab)
  expect becomes_true(20s, () => headline(tab) == "Jay wins 2 for No. 3, the Change Dipper.")
  for (pause, waiter, jay) in [(200ms, 48, 74), (1200ms, 46, 74), (1s, 46, 76)] {
    wait(pause)
    expect (seen_in_pile(tab, layout.till), seen_in_pile(tab, purse_at(3))) == (waiter, jay)
  }
}
