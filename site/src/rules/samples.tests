// The meals that tests share, and ways to play them and read them back. The helpers for a page are
// in ../helpers.tests.
import ./course { Move }
import ./known { Known }
import ./meal { Meal }
import ./pencil { unused_pencil }
import ./record { Record }
import ./seating { Direction, Gap }
import ./species { Species }

// On the page, these are a clockwise; c, h, e and b counterclockwise; and d clockwise. On plate 806
// the fourth names Nos. 1, 3, 4 and 6, and the rest have their names by the sixth.
pub const six_moves: List<Move> = [
  Move { gap: 0, direction: :clockwise },
  Move { gap: 2, direction: :counterclockwise },
  Move { gap: 7, direction: :counterclockwise },
  Move { gap: 4, direction: :counterclockwise },
  Move { gap: 1, direction: :counterclockwise },
  Move { gap: 3, direction: :clockwise },
]

// In this turn, the mover pencils a species on the bird with this number, or none to rub it out.
// Turns and numbers count from 1, so Robin has the odd turns.
pub data Guess { turn: Int, number: Int, bird: Species? }

// These win five prizes in the fourth turn. Only the Mimic is wrong.
pub const rival_guesses: List<Guess> = [
  Guess { turn: 1, number: 6, bird: :lark },
  Guess { turn: 1, number: 2, bird: :mimic },
  Guess { turn: 2, number: 6, bird: :lark },
  Guess { turn: 2, number: 3, bird: :dipper },
  Guess { turn: 2, number: 4, bird: :one_upper },
  Guess { turn: 3, number: 3, bird: :dipper },
]

// All are right. With a call after two moves, the first three of these birds are named in Coffee.
pub const jays_guesses: List<Guess> = [
  Guess { turn: 2, number: 3, bird: :dipper },
  Guess { turn: 2, number: 4, bird: :one_upper },
  Guess { turn: 2, number: 6, bird: :lark },
  Guess { turn: 2, number: 7, bird: :pipit },
]

// Robin opens plate 806, where they sit clockwise from the top right as 1 Mimic, 2 Warbler, Jay,
// 3 Dipper, 4 One-upper, 5 Chat, Robin, 6 Lark and 7 Pipit. This plays that many turns of
// `six_moves`, going through them again after the sixth. Coffee is called for after `call_after`.
pub fn plate_806_after(turns: Int, guesses: [Guess] = [], call_after: Int? = none) -> Meal {
  var meal = Record { plate: 806, opener: :robin }.replay(), pencil = unused_pencil
  if call_after == 0 { expect meal.call_for_coffee() }
  for turn in 1..=turns {
    for guess in guesses {
      if guess.turn == turn {
        expect pencil.guess(Known.of(meal), guess.number - 1, guess.bird)
      }
    }

    expect pencil.send(edit meal, six_moves[(turn - 1) % 6])
    meal.finish_course()
    if call_after == turn { expect meal.call_for_coffee() }
  }

  meal
}

// These birds aren't dealt from a plate. At the start they sit clockwise as: Mimic, Warbler, Jay,
// Dipper, Lark, Chat, Robin, Finch, Pipit.
pub fn handpicked_meal() -> Meal {
  Meal([:mimic, :warbler, :dipper, :lark, :chat, :finch, :pipit], :robin)
}

pub fn play(edit meal: Meal, gap: Gap, direction: Direction) {
  expect meal.send(Move { gap, direction })
  meal.finish_course()
}

// What Robin, Jay and the waiter have.
pub fn piles(meal: Meal) -> (Int, Int, Int) {
  (meal.purse(:robin), meal.purse(:jay), meal.coins.at(:till))
}

// Each prize's bird, winner and coins, as in "3 jay 2, 3 robin 1".
pub fn prizes_paid(meal: Meal) -> Text {
  meal.prizes.paid().map(prize => "{prize.figure + 1} {prize.winner.name} {prize.coins}").join(", ")
}
