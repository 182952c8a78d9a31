// All 580 coins: stacked in tens on the cloth, lying in the saucer, or on the wing.
import browser
import ../rules/coins { Pile, Transfer }
import ../rules/meal { Meal }
import ../rules/players { player_of }
import ./brush { Lettering, Pen, fill, oval, placed, stroke, tint, write }
import ./flight { Flight }
import ./layout { Point, round_table }
import ./motion { Motion }

pub const coins_in_stack = 10
const stacks_in_row = 4
const china_blue = "#5878a8"

// A stack is painted on a sheet of this size, with its lowest coin at `stack_foot`.
pub const stack_size = Point(16.0, 26.0)
const stack_foot = Point(8.0, 20.0)

pub fn paint_stack(pen: Pen, height: Int) {
  for level in 0..height {
    paint_coin(pen, stack_foot - Point(0.0, F64(level) * 1.6), 6.2, 3.0)
  }
}

fn paint_coin(pen: Pen, at: Point, radius_x: F64, radius_y: F64) {
  for (drop, color) in [(1.5, "#cfa03c"), (0.0, "#f0d078")] {
    disc = oval(at + Point(0.0, drop), radius_x, radius_y)
    fill(pen, disc, color)
    stroke(pen, disc, "#7d5a1c", 0.5)
  }

  stroke(pen, oval(at, radius_x * 0.62, radius_y * 0.62), "#bb9036", 0.5)
}

// `stacks` has a print of each height of stack, from one coin up.
pub fn paint(pen: Pen, stacks: [HTMLCanvasElement], meal: Meal, progress: F64, moving: Motion) {
  flight = meal.next_transfer().map(transfer => Flight(transfer, progress))
  for figure in 0..moving.diners.size {
    pile = Pile.purse(figure)
    color = if player_of(figure) is some(player) {
      brush.player_ink(player)
    } else {
      brush.faded_ink
    }

    paint_pile(pen, stacks, spot(pile, moving), resting(meal, flight, pile), color)
  }

  paint_pile(pen, stacks, layout.till, resting(meal, flight, :till), brush.faded_ink)
  if not meal.is_over() {
    paint_saucer(pen, spot(:saucer, moving), resting(meal, flight, :saucer))
  }

  if flight is some(flying) { paint_flight(pen, flying, moving) }
}

fn resting(meal: Meal, flight: Flight?, pile: Pile) -> Int {
  flight?.resting(meal.coins, pile) else meal.coins.at(pile)
}

fn spot(pile: Pile, moving: Motion) -> Point {
  match pile {
    :purse(figure) => round_table(moving.diners[figure], layout.purse_radii)
    :saucer => round_table(moving.saucer, layout.saucer_radii)
    :till => layout.till
  }
}

fn paint_pile(pen: Pen, stacks: [HTMLCanvasElement], at: Point, count: Int, color: Str) {
  // The pile grows away from its label, so the back row is painted first.
  for index in reverse 0..count.ceil_div(coins_in_stack) {
    (row, column) = (index / stacks_in_row, index % stacks_in_row)
    corner = at + Point(F64(column * 13 + row % 2 * 6 - 22), F64(7 - row * 9)) - stack_foot
    height = min(coins_in_stack, count - index * coins_in_stack)
    pen.draw_image(stacks[height - 1], corner.x, corner.y, stack_size.x, stack_size.y)
  }

  write(pen, "{count}", at + Point(-2.0, 24.0), Lettering { size: 14.0, color })
}

fn paint_saucer(pen: Pen, at: Point, count: Int) {
  fill(pen, oval(at + Point(2.0, 5.0), 37.0, 22.0), "#382a1e22")
  tint(pen, oval(at, 38.0, 23.0), "#ffffff")
  stroke(pen, oval(at, 36.0, 21.4), china_blue, 1.2)
  pen.set_line_dash([0.1, 4.4])
  stroke(pen, oval(at, 32.4, 18.8), china_blue, 2.2)
  pen.set_line_dash(List<F64>())
  fill(pen, oval(at, 28.0, 15.6), "#e6edf3")

  // The coins lie like a sunflower's seeds, so that each one shows.
  for coin in 0..count {
    (angle, reach) = (F64(coin) * 2.4, F64(coin).sqrt() * 6.4)
    paint_coin(pen, at + Point(angle.cos(), angle.sin() * 0.58) * reach, 5.4, 3.2)
  }

  // The count is on the rim that's away from the purses.
  placed(pen, at.toward(layout.center, 0.28), () => {
    fill(pen, oval(Point(0.0, 0.0), 12.0, 10.0), brush.ink)
    write(pen, "{count}", Point(0.0, 5.0), Lettering { size: 15.0, color: brush.paper })
  })
}

fn paint_flight(pen: Pen, flight: Flight, moving: Motion) {
  (from, to) = (spot(flight.transfer.from, moving), spot(flight.transfer.to, moving))
  bend = bend_of(flight.transfer, moving)
  for share in flight.airborne() {
    at = from.toward(bend, share).toward(bend.toward(to, share), share)
    paint_coin(pen, at, 7.0, 2.0 + 5.0 * (share * 7.0).sin().abs())
  }
}

// A diner's coins swing out toward its beak, and the waiter's are simply tossed.
fn bend_of(transfer: Transfer, moving: Motion) -> Point {
  other = if transfer.from == :saucer { transfer.to } else { transfer.from }
  :purse(figure) = other else return layout.center - Point(0.0, 120.0)
  spot(other, moving).toward(layout.beak(motion.nearest_seat(moving.diners[figure])), 1.9)
}
