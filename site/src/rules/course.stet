// The record of one turn: the move that was made, and what each diner then did.
import json { Json }
import ./guesses { Guesses, no_guesses }
import ./menu { CourseNumber }
import ./players { Player, wild_count }
import ./seating { Direction, Figure, Gap, Seat, Seating, seat_after, seat_count }
import ./species { Gift, Offer, Side, Species }

// The saucer stops at every seat but its sender's.
pub const stop_count = seat_count - 1

pub data Move { gap: Gap, direction: Direction }
pub Move is Json

// `side` is none for a player, who has no habit to show.
pub data Visit { figure: Figure, offer: Offer, gift: Gift, side: Side? }

// A player has no species, and passes.
pub fn Visit.new(figure: Figure, offer: Offer, species: Species?) -> Visit {
  bird = species else return Visit { figure, offer, gift: 0, side: none }
  Visit { figure, offer, gift: bird.gift(offer), side: bird.side_shown(offer) }
}

pub data Course {
  number: CourseNumber,
  sender: Player,
  move: Move,
  // The sender's guesses, as they stood when the saucer was sent.
  guesses: Guesses = no_guesses,
  visits: List<Visit> = [],
  is_settled: Bool = false,
}

pub fn Course.payer(self) -> Player { @sender.opponent() }
pub fn Course.price(self) -> Int { menu.price(@number) }
pub fn Course.collected(self) -> Int { @visits.sum(visit => Int(visit.gift)) }

// What the payer has to cover. It's negative if there's an excess to pocket.
pub fn Course.shortfall(self) -> Int { @price() - @collected() }

// Who the saucer comes to next, and what they find.
pub fn Course.next_stop(self, seating: Seating) -> (Figure, Offer) {
  require @visits.size < stop_count and @collected() >= 0

  stop = @visits.size + 1
  seat = seat_after(seating.seat_of(@sender.figure), stop, @move.direction)
  offer = Offer {
    last: @visits.last()?.gift else 0,
    saucer: @collected(),
    stop,
    direction: @move.direction,
    is_beside_player: is_beside_player(seating, seat),
  }

  (seating.figure_at(seat), offer)
}

fn is_beside_player(seating: Seating, seat: Seat) -> Bool {
  seating.figure_at(seat_after(seat, 1, :clockwise)) >= wild_count
    or seating.figure_at(seat_after(seat, 1, :counterclockwise)) >= wild_count
}
