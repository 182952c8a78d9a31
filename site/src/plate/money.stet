// All 580 coins: stacked in tens on the cloth, lying in the saucer, or on the wing.
import browser
import ../rules/coins { Pile, Transfer, every_coin_is_somewhere }
import ../rules/meal { Meal }
import ../rules/players { player_of }
import ../rules/seating { Figure, seat_count }
import ./brush { Lettering, Pen, fill, oval, placed, stroke, tint, write }
import ./flight { Flight, each_coin_is_counted_once }
import ./layout { Numerals, Point, round_table }
import ./motion { Motion }

pub const coins_in_stack = 10
const usual_row_length = 4
const longest_row = 6
const full_purse_rows = 3
const china_blue = "#5878a8"
const china_radii = Point(38.0, 23.0)

// A stack is painted on a sheet of this size, with its lowest coin at `stack_foot`.
pub const stack_size = Point(16.0, 26.0)
const stack_foot = Point(8.0, 20.0)

pub fn paint_stack(pen: Pen, height: Size) {
  claim paint_coin.calls.size == height

  for level in 0..height {
    paint_coin(pen, stack_foot - Point(0.0, F64(level) * 1.6), 6.2, 3.0)
  }
}

fn paint_coin(pen: Pen, at: Point, radius_x: F64, radius_y: F64) {
  for (drop, color) in [(1.5, "#cfa03c"), (0.0, "#f0d078")] {
    disc = oval(at + Point(0.0, drop), radius_x, radius_y)
    fill(pen, disc, color)
    stroke(pen, disc, "#7d5a1c", 0.5)
  }

  stroke(pen, oval(at, radius_x * 0.62, radius_y * 0.62), "#bb9036", 0.5)
}

// `stacks` has a print of each height of stack, from one coin up.
pub fn paint(
  pen: Pen,
  stacks: [HTMLCanvasElement],
  meal: Meal,
  progress: F64,
  moving: Motion,
  numerals: Numerals,
) {
  // The nine purses and the till are each painted once, with the coins that are lying there.
  claim paint_pile.calls.size == 10
  claim before paint_pile(_, _, pile, count, _, _) {
    count == lying_in(meal, progress, pile) and match pile {
      :purse(figure) => paint_pile.calls.size == figure
      :till => paint_pile.calls.size == 9
      :saucer => false
    }
  }

  // So is the saucer, until it's cleared away, and so are the coins in the air.
  claim paint_saucer.calls.size == (if meal.is_over() { 0 } else { 1 })
  claim before paint_saucer(_, _, count, _) { count == lying_in(meal, progress, :saucer) }
  claim paint_flying_coin.calls.size == in_the_air(meal, progress)

  // The saucer's shadow is on the cloth, so it goes under the piles.
  if not meal.is_over() {
    fill(pen, oval(spot(:saucer, moving) + Point(2.0, 5.0), 37.0, 22.0), "#382a1e22")
  }

  flight = meal.next_transfer().map(transfer => Flight(transfer, progress))
  for figure in 0..seat_count {
    paint_pile(pen, stacks, :purse(figure), resting(meal, flight, :purse(figure)), moving, numerals)
  }

  paint_pile(pen, stacks, :till, resting(meal, flight, :till), moving, numerals)
  if not meal.is_over() {
    paint_saucer(pen, moving.saucer, resting(meal, flight, :saucer), numerals)
  }

  if flight is some(flying) { paint_flight(pen, flying, moving) }
}

spec fn lying_in(meal: Meal, progress: F64, pile: Pile) -> Int {
  transfer = meal.next_transfer() else return meal.coins.at(pile)
  Flight(transfer, progress).resting(meal.coins, pile)
}

spec fn in_the_air(meal: Meal, progress: F64) -> Int {
  transfer = meal.next_transfer() else return 0
  Flight(transfer, progress).airborne().size
}

// What `paint` is claimed to paint comes to all the coins, at every moment of every step.
pub proof fn every_coin_is_painted(meal: Meal, progress: F64) {
  spec on_saucer = if meal.is_over() { 0 } else { lying_in(meal, progress, :saucer) }
  claim range_list(0, 9).sum(figure => lying_in(meal, progress, :purse(figure)))
      + lying_in(meal, progress, :till)
      + on_saucer
      + in_the_air(meal, progress)
    == 580

  every_coin_is_somewhere(meal.coins)
  if meal.next_transfer() is some(transfer) {
    each_coin_is_counted_once(Flight(transfer, progress), meal.coins)
  }
}

fn resting(meal: Meal, flight: Flight?, pile: Pile) -> Int {
  flight?.resting(meal.coins, pile) else meal.coins.at(pile)
}

fn spot(pile: Pile, moving: Motion) -> Point {
  match pile {
    :purse(figure) => round_table(moving.diners[figure], layout.purse_radii)
    :saucer => round_table(moving.saucer, layout.saucer_radii)
    :till => layout.till
  }
}

fn paint_pile(
  pen: Pen,
  stacks: [HTMLCanvasElement],
  pile: Pile,
  count: Size,
  moving: Motion,
  numerals: Numerals,
) {
  // The stacks have ten each, but for one in the front row, which has what's left over.
  spec stack_count = (count + 9) / 10
  claim place_stack.calls.size == stack_count
  claim before place_stack(_, _, _, height) {
    height
      == (if place_stack.calls.size == max(0, stack_count - row_length(pile, count)) {
        count - 10 * (stack_count - 1)
      } else {
        10
      })
  }

  claim write.calls.size == 1
  claim before write(_, text, _, _) { text == "{count}" }

  // The short stack ends the front row, since behind a full one it couldn't be seen.
  needed = count.ceil_div(coins_in_stack)
  short_stack = min(needed, row_length(pile, count)) - 1
  left_over = count - (needed - 1) * coins_in_stack

  // The pile grows away from its label, so the back row is painted first.
  for index in reverse 0..needed {
    invariant place_stack.calls.size == needed - index

    foot = foot_of(pile, count, index, moving)
    place_stack(pen, stacks, foot, if index == short_stack { left_over } else { coins_in_stack })
  }

  label = spot(pile, moving) + numerals.under_pile()
  write(pen, "{count}", label, Lettering { size: numerals.pile, color: label_ink(pile) })
}

// A rich purse has longer rows, since another row would reach under the saucer or a letter.
fn row_length(pile: Pile, count: Size) -> Int {
  if pile == :till { return usual_row_length }
  count.ceil_div(coins_in_stack * full_purse_rows).clamp(usual_row_length, longest_row)
}

// Where one of a pile's stacks stands. They're counted from the front left.
fn foot_of(pile: Pile, count: Size, index: Int, moving: Motion) -> Point {
  length = row_length(pile, count)
  row = index / length

  // Prizes can bring a purse two stacks more than its rows hold. There's room behind their middle.
  indent = if pile != :till and row == full_purse_rows { 2 } else { 0 }
  column = index % length + indent
  columns_to_left = F64(length - usual_row_length) * leftward_share(pile, moving)
  across = (F64(column) - columns_to_left) * 13.0 + F64(row % 2 * 6 - 22)
  spot(pile, moving) + Point(across, F64(7 - row * 9))
}

// How much of a longer row's growth is to the left, from 0 to 1. A purse spreads away from the
// saucer on the near side of the table, and away from the edge on the far side.
fn leftward_share(pile: Pile, moving: Motion) -> F64 {
  :purse(figure) = pile else return 0.0
  (1.0 + (2.0 * layout.bearing(moving.diners[figure])).sin()) / 2.0
}

fn place_stack(pen: Pen, stacks: [HTMLCanvasElement], foot: Point, height: Int) {
  corner = foot - stack_foot
  pen.draw_image(stacks[height - 1], corner.x, corner.y, stack_size.x, stack_size.y)
}

fn label_ink(pile: Pile) -> Text {
  if pile is :purse(figure) and player_of(figure) is some(player) {
    return brush.player_ink(player)
  }

  brush.faded_ink
}

fn paint_saucer(pen: Pen, place: F64, count: Size, numerals: Numerals) {
  claim paint_coin.calls.size == count
  claim write.calls.size == 1
  claim before write(_, text, _, _) { text == "{count}" }

  at = round_table(place, layout.saucer_radii)
  tint(pen, oval(at, china_radii.x, china_radii.y), "#ffffff")
  stroke(pen, oval(at, 36.0, 21.4), china_blue, 1.2)
  pen.set_line_dash([0.1, 4.4])
  stroke(pen, oval(at, 32.4, 18.8), china_blue, 2.2)
  pen.set_line_dash(List<F64>())
  fill(pen, oval(at, 28.0, 15.6), "#e6edf3")

  for coin in 0..count { paint_coin(pen, in_saucer(place, coin), 5.4, 3.2) }

  radii = badge_radii(numerals)
  placed(pen, badge(place, numerals), () => {
    fill(pen, oval(Point(0.0, 0.0), radii.x, radii.y), brush.ink)
    write(pen, "{count}", Point(0.0, numerals.saucer / 3.0), Lettering {
      size: numerals.saucer,
      color: brush.paper,
    })
  })
}

// The saucer's count is on the rim that's away from the purses.
fn badge(place: F64, numerals: Numerals) -> Point {
  inward = if numerals == :large { 0.31 } else { 0.28 }
  round_table(place, layout.saucer_radii).toward(layout.center, inward)
}

table badge_radii(numerals: Numerals) -> Point {
  :usual => Point(12.0, 10.0)
  :large => Point(15.5, 12.5)
}

// Seen from above, the coins lie like a sunflower's seeds, so that each one shows. They leave a
// notch at the bottom for the badge.
const seeds = List
  .filled_by(52, seed => {
    angle = F64(seed) * 2.4
    Point(angle.cos(), angle.sin()) * (F64(seed).sqrt() * 6.4)
  })
  .filter(seed => seed.y < 18.0 or seed.x.abs() > 19.0)

// The saucer turns as it goes round, which keeps the notch under the badge.
fn in_saucer(place: F64, coin: Int) -> Point {
  (seed, turn) = (seeds[coin], layout.bearing(place))
  across = seed.x * turn.cos() - seed.y * turn.sin()
  down = seed.x * turn.sin() + seed.y * turn.cos()
  round_table(place, layout.saucer_radii) + Point(across, down * 0.58)
}

fn paint_flight(pen: Pen, flight: Flight, moving: Motion) {
  (from, to) = (spot(flight.transfer.from, moving), spot(flight.transfer.to, moving))
  bend = bend_of(flight.transfer, moving)
  for share in flight.airborne() {
    at = from.toward(bend, share).toward(bend.toward(to, share), share)
    paint_flying_coin(pen, at, share)
  }
}

// A coin spins as it flies.
fn paint_flying_coin(pen: Pen, at: Point, share: F64) {
  claim paint_coin.calls.size == 1

  paint_coin(pen, at, 7.0, 2.0 + 5.0 * (share * 7.0).sin().abs())
}

// A diner's coins swing out toward its beak, and the waiter's are simply tossed.
fn bend_of(transfer: Transfer, moving: Motion) -> Point {
  other = if transfer.from == :saucer { transfer.to } else { transfer.from }
  :purse(figure) = other else return layout.center - Point(0.0, 120.0)
  spot(other, moving).toward(layout.beak(motion.nearest_seat(moving.diners[figure])), 1.9)
}
