// A transfer that's partway through. Its coins leave one after another, and each is shown just
// once: in the pile that it comes from, in the air, or in the pile that it goes to.
import ../rules/coins { Coins, Pile, Transfer }

// These are shares of a step. The first coin waits for the saucer to arrive.
const first_departure = 0.28
const departures_span = 0.32
const flying_time = 0.38

fn departure(coin: Int, count: Int) -> F64 {
  first_departure + departures_span * F64(coin) / F64(count)
}

pub fn landing(coin: Int, count: Int) -> F64 { departure(coin, count) + flying_time }

pub type Flight { pub readonly transfer: Transfer, shares: List<F64> }

pub fn Flight.new(transfer: Transfer, progress: F64) -> Flight {
  shares = List.filled_by(
    transfer.count,
    coin => (progress - departure(coin, transfer.count)) / flying_time,
  )
  Flight { transfer, shares }
}

// How far along its way each coin in the air is, from 0 to 1.
pub fn Flight.airborne(self) -> List<F64> { @shares.filter(share => 0.0 < share < 1.0) }

pub fn Flight.resting(self, coins: Coins, pile: Pile) -> Int {
  departed = if pile == @transfer.from { @shares.count(share => share > 0.0) } else { 0 }
  landed = if pile == @transfer.to { @shares.count(share => share >= 1.0) } else { 0 }
  coins.at(pile) - departed + landed
}

// The coins with just those moved that have landed, for figures that have no place for the air.
pub fn Flight.as_landed(self, take coins: Coins) -> Coins {
  landed = Transfer { ..@transfer, count: @shares.count(share => share >= 1.0) }
  if landed.from == landed.to or landed.count > coins.at(landed.from) {
    panic("the transfer doesn't fit these coins")
  }

  coins.move(landed)
  coins
}

test "every coin is shown once at every moment, and all have landed by the end" {
  count = each(0..=30)
  transfer = Transfer { from: :purse(0), to: :saucer, count }
  for percent in 0..=100 {
    flight = Flight(transfer, F64(percent) / 100.0)
    in_saucer = flight.resting(Coins(), :saucer)
    expect flight.resting(Coins(), :purse(0)) + flight.airborne().size + in_saucer == 60
    expect flight.resting(Coins(), :purse(1)) == 60
    if percent == 0 { expect in_saucer == 0 }
    if percent == 100 { expect in_saucer == count }
  }
}
