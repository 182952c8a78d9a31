import ./guesses { no_guesses }
import ./samples { Guess, plate_806_after, six_moves }

fn shown(pencil: Pencil, meal: Meal) -> Text {
  guesses = pencil.guesses(Known.of(meal))
  List.filled_by(7, figure => "{guesses.at(figure)?.name else "-"}").join(" ")
}

test "a species that's given to a second bird leaves the first, and can be changed or rubbed out" {
  meal = plate_806_after(0)
  var pencil = unused_pencil
  expect pencil.guess(Known.of(meal), 5, :lark) and pencil.guess(Known.of(meal), 0, :swift)
  expect pencil.guess(Known.of(meal), 6, :lark)
  expect shown(pencil, meal) == "swift - - - - - lark"
  expect pencil.guess(Known.of(meal), 6, :chat) and pencil.guess(Known.of(meal), 0, none)
  expect shown(pencil, meal) == "- - - - - - chat"
}

test "each player has their own guesses, which come back at their next turn" {
  guesses = [Guess { turn: 1, number: 6, bird: :lark }, Guess { turn: 2, number: 1, bird: :lark }]
  seen = [1, 2, 3].map(turns => shown(unused_pencil, plate_806_after(turns, guesses: guesses)))
  expect seen == ["- - - - - - -", "- - - - - lark -", "lark - - - - - -"]
}

test "a name takes away the guesses at its bird and of its species, and bars any more" {
  meal = plate_806_after(4, guesses: [
    Guess { turn: 1, number: 6, bird: :swift },
    Guess { turn: 1, number: 2, bird: :mimic },
    Guess { turn: 1, number: 5, bird: :finch },
  ])
  var pencil = unused_pencil
  expect not pencil.guess(Known.of(meal), 5, :swift) and not pencil.guess(Known.of(meal), 1, :lark)
  expect shown(pencil, meal) == "- - - - finch - -"
}

test "no guess can be made once the saucer has gone" {
  var meal = plate_806_after(0), pencil = unused_pencil
  expect pencil.send(edit meal, six_moves[0])
  expect not pencil.guess(Known.of(meal), 5, :lark)
  expect pencil.guesses(Known.of(meal)) == no_guesses
}

test "three different moves may be forecast in a turn, and any move may still be sent" {
  var meal = plate_806_after(0), pencil = unused_pencil
  known = Known.of(meal)
  asked = [0, 1, 0, 2, 3, 1].map(index => {
    (pencil.ask(known, six_moves[index]), pencil.forecasts_left())
  })

  expect asked == [(true, 2), (true, 1), (true, 1), (true, 0), (false, 0), (true, 0)]
  expect pencil.forecast(known, six_moves[0]) is not none
  expect pencil.forecast(known, six_moves[3]) is none

  expect pencil.send(edit meal, six_moves[3])
  expect not pencil.ask(Known.of(meal), six_moves[0])
  meal.finish_course()
  expect not pencil.ask(Known.of(meal), six_moves[3]) and pencil.forecasts_left() == 3
}
