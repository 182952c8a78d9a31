// Where every coin is. Coins only ever move from one pile to another.
import ./players { wild_count }
import ./seating { Figure, seat_count }

pub const wild_purse = 60
pub const player_purse = 80
pub const coin_count = 580

pub type Pile = purse(Figure) | saucer | till
pub type Count = Int where 0 <= it <= coin_count
pub data Transfer { from: Pile, to: Pile, count: Count }

pub type Coins { piles: List<Count> }
  claim @piles.size == seat_count + 2
  claim @piles.sum() == coin_count

fn Pile.index(self) -> Int {
  match self {
    :purse(figure) => figure
    :saucer => seat_count
    :till => seat_count + 1
  }
}

pub fn Coins.new() -> Coins {
  wild_purses: List<Count> = List.filled(wild_count, wild_purse)
  Coins { piles: wild_purses + [player_purse, player_purse, 0, 0] }
}

pub fn Coins.at(self, pile: Pile) -> Count { @piles[pile.index()] }

pub fn Coins.in_purses(self) -> Int { @piles[..seat_count].sum() }

pub fn Coins.move(edit self, transfer: Transfer) {
  proved require transfer.from != transfer.to and transfer.count <= @at(transfer.from)
  claim @at(transfer.from) == old @at(transfer.from) - transfer.count
  claim @at(transfer.to) == old @at(transfer.to) + transfer.count
  claim every pile: Pile {
    pile == transfer.from or pile == transfer.to or @at(pile) == (old self).at(pile)
  }

  @piles[transfer.from.index()] -= transfer.count
  @piles[transfer.to.index()] += transfer.count
}

pub proof fn every_coin_is_somewhere(coins: Coins) {
  claim coins.in_purses() + coins.at(:saucer) + coins.at(:till) == 580
  claim coins.in_purses() == range_list(0, 9).sum(figure => Int(coins.at(:purse(figure))))
}

test "a transfer moves coins between two piles, and leaves the others" {
  var coins = Coins()
  coins.move(Transfer { from: :purse(2), to: :saucer, count: 5 })
  coins.move(Transfer { from: :saucer, to: :till, count: 3 })
  expect coins.piles == [60, 60, 55, 60, 60, 60, 60, 80, 80, 2, 3]
  expect coins.in_purses() == 575
}
