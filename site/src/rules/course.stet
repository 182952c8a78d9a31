// The record of one turn: the move that was made, and what each diner then did.
import json { Json }
import ./guesses { Guesses, no_guesses }
import ./menu { CourseNumber }
import ./players { Player }
import ./seating { Direction, Figure, Gap, seat_count }
import ./species { Gift, Offer, Side }

// The saucer stops at every seat but its sender's.
pub const stop_count = seat_count - 1

pub data Move { gap: Gap, direction: Direction }
pub Move is Json

// `side` is none for a player, who has no habit to show.
pub data Visit { figure: Figure, offer: Offer, gift: Gift, side: Side? }

pub data Course {
  number: CourseNumber,
  sender: Player,
  move: Move,
  // The sender's guesses, as they stood when the saucer was sent.
  guesses: Guesses = no_guesses,
  visits: List<Visit> = [],
  is_settled: Bool = false,
}

pub fn Course.payer(self) -> Player { @sender.opponent() }
pub fn Course.price(self) -> Int { menu.price(@number) }
pub fn Course.collected(self) -> Int { @visits.sum(visit => Int(visit.gift)) }

// What the payer has to cover. It's negative if there's an excess to pocket.
pub fn Course.shortfall(self) -> Int { @price() - @collected() }
