import ./guesses { no_guesses }
import ./record { Record }

// The ticket's moves: a clockwise; c, h, e and b counterclockwise; and d clockwise.
pub const ticket_moves: List<Move> = [
  Move { gap: 0, direction: :clockwise },
  Move { gap: 2, direction: :counterclockwise },
  Move { gap: 7, direction: :counterclockwise },
  Move { gap: 4, direction: :counterclockwise },
  Move { gap: 1, direction: :counterclockwise },
  Move { gap: 3, direction: :clockwise },
]

// Plays that many of them on plate 806, going through them again after the sixth. Each guess has
// its turn and its bird's number, both from 1. Coffee is called for after `call_after` moves.
pub fn ticket_meal(turns: Int, guesses: [(Int, Int, Species?)], call_after: Int? = none) -> Meal {
  var meal = Record { plate: 806, opener: :robin }.replay(), pencil = unused_pencil
  if call_after == 0 { expect meal.call_for_coffee() }
  for index in 0..turns {
    for (turn, number, bird) in guesses {
      if turn == index + 1 { expect pencil.guess(Known.of(meal), number - 1, bird) }
    }

    expect pencil.send(edit meal, ticket_moves[index % 6])
    meal.finish_course()
    if call_after == index + 1 { expect meal.call_for_coffee() }
  }

  meal
}

fn shown(pencil: Pencil, meal: Meal) -> Text {
  guesses = pencil.guesses(Known.of(meal))
  List.filled_by(7, figure => "{guesses.at(figure)?.name else "-"}").join(" ")
}

test "a species that's given to a second bird leaves the first, and can be changed or rubbed out" {
  meal = ticket_meal(0, [])
  var pencil = unused_pencil
  expect pencil.guess(Known.of(meal), 5, :lark) and pencil.guess(Known.of(meal), 0, :swift)
  expect pencil.guess(Known.of(meal), 6, :lark)
  expect shown(pencil, meal) == "swift - - - - - lark"
  expect pencil.guess(Known.of(meal), 6, :chat) and pencil.guess(Known.of(meal), 0, none)
  expect shown(pencil, meal) == "- - - - - - chat"
}

test "each player has their own guesses, which come back at their next turn" {
  seen =
    [1, 2, 3].map(turns => shown(unused_pencil, ticket_meal(turns, [(1, 6, :lark), (2, 1, :lark)])))
  expect seen == ["- - - - - - -", "- - - - - lark -", "lark - - - - - -"]
}

test "a name takes away the guesses at its bird and of its species, and bars any more" {
  meal = ticket_meal(4, [(1, 6, :swift), (1, 2, :mimic), (1, 5, :finch)])
  var pencil = unused_pencil
  expect not pencil.guess(Known.of(meal), 5, :swift) and not pencil.guess(Known.of(meal), 1, :lark)
  expect shown(pencil, meal) == "- - - - finch - -"
}

test "no guess can be made once the saucer has gone" {
  var meal = ticket_meal(0, []), pencil = unused_pencil
  expect pencil.send(edit meal, ticket_moves[0])
  expect not pencil.guess(Known.of(meal), 5, :lark)
  expect pencil.guesses(Known.of(meal)) == no_guesses
}

test "three different moves may be forecast in a turn, and any move may still be sent" {
  var meal = ticket_meal(0, []), pencil = unused_pencil
  known = Known.of(meal)
  asked = [0, 1, 0, 2, 3, 1].map(index => {
    (pencil.ask(known, ticket_moves[index]), pencil.forecasts_left())
  })

  expect asked == [(true, 2), (true, 1), (true, 1), (true, 0), (false, 0), (true, 0)]
  expect pencil.forecast(known, ticket_moves[0]) is not none
  expect pencil.forecast(known, ticket_moves[3]) is none

  expect pencil.send(edit meal, ticket_moves[3])
  expect not pencil.ask(Known.of(meal), ticket_moves[0])
  meal.finish_course()
  expect not pencil.ask(Known.of(meal), ticket_moves[3]) and pencil.forecasts_left() == 3
}
