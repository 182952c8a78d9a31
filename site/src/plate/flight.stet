// A transfer that's partway through. Its coins leave one after another, and each is shown just
// once: in the pile that it comes from, in the air, or in the pile that it goes to.
import ../rules/coins { Coins, Pile, Transfer, every_coin_is_somewhere }

// These are shares of a step. The first coin waits for the saucer to arrive.
const first_departure = 0.28
const departures_span = 0.32
const flying_time = 0.38

fn departure(coin: Int, count: Int) -> F64 {
  first_departure + departures_span * F64(coin) / F64(count)
}

pub fn landing(coin: Int, count: Int) -> F64 { departure(coin, count) + flying_time }

pub type Flight { pub readonly transfer: Transfer, shares: List<F64> }
  claim @shares.size == @transfer.count

pub fn Flight.new(transfer: Transfer, progress: F64) -> Flight {
  shares = List.filled_by(
    transfer.count,
    coin => (progress - departure(coin, transfer.count)) / flying_time,
  )
  Flight { transfer, shares }
}

// How far along its way each coin in the air is, from 0 to 1.
pub fn Flight.airborne(self) -> List<F64> { @shares.filter(share => 0.0 < share < 1.0) }

pub fn Flight.resting(self, coins: Coins, pile: Pile) -> Int {
  departed = if pile == @transfer.from { @shares.count(share => share > 0.0) } else { 0 }
  landed = if pile == @transfer.to { @shares.count(share => share >= 1.0) } else { 0 }
  coins.at(pile) - departed + landed
}

// The coins in the air are just those that have left one pile and not yet reached the other.
pub proof fn each_coin_is_counted_once(flight: Flight, coins: Coins) {
  spec from = flight.transfer.from
  spec to = flight.transfer.to

  require from != to

  claim flight.resting(coins, from) + flight.airborne().size + flight.resting(coins, to)
    == coins.at(from) + coins.at(to)
  claim coins.at(from) - flight.transfer.count <= flight.resting(coins, from) <= coins.at(from)
  claim flight.resting(coins, to) >= coins.at(to)
  claim every pile: Pile {
    pile == from or pile == to or flight.resting(coins, pile) == coins.at(pile)
  }

  claim range_list(0, 9).sum(figure => flight.resting(coins, :purse(figure)))
      + flight.resting(coins, :saucer)
      + flight.resting(coins, :till)
      + flight.airborne().size
    == 580

  every_coin_is_somewhere(coins)
  purses_add_up(flight, coins, 9)
}

// The first `size` purses differ from the meal's only by what the transfer has done to them.
proof fn purses_add_up(flight: Flight, coins: Coins, size: Int) {
  require 0 <= size <= 9 and flight.transfer.from != flight.transfer.to
  claim range_list(0, size).sum(figure => flight.resting(coins, :purse(figure)))
    == range_list(0, size).sum(figure => Int(coins.at(:purse(figure))))
      + gain_below(flight, coins, flight.transfer.from, size)
      + gain_below(flight, coins, flight.transfer.to, size)

  if size > 0 { purses_add_up(flight, coins, size - 1) }
}

spec fn gain_below(flight: Flight, coins: Coins, pile: Pile, size: Int) -> Int {
  if pile is :purse(figure) and figure < size {
    flight.resting(coins, pile) - coins.at(pile)
  } else {
    0
  }
}

// The coins with just those moved that have landed, for figures that have no place for the air.
pub fn Flight.as_landed(self, take coins: Coins) -> Coins {
  claim every pile: Pile {
    pile == @transfer.from or result.at(pile) == @resting(old coins, pile)
  }

  landed = Transfer { ..@transfer, count: @shares.count(share => share >= 1.0) }
  if landed.from == landed.to or landed.count > coins.at(landed.from) {
    panic("the transfer doesn't fit these coins")
  }

  coins.move(landed)
  coins
}

test "every coin is shown once at every moment, and all have landed by the end" {
  count = each(0..=30)
  transfer = Transfer { from: :purse(0), to: :saucer, count }
  for percent in 0..=100 {
    flight = Flight(transfer, F64(percent) / 100.0)
    in_saucer = flight.resting(Coins(), :saucer)
    expect flight.resting(Coins(), :purse(0)) + flight.airborne().size + in_saucer == 60
    expect flight.resting(Coins(), :purse(1)) == 60
    if percent == 0 { expect in_saucer == 0 }
    if percent == 100 { expect in_saucer == count }
  }
}
