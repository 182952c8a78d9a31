import ./guesses { no_guesses }
import ./record { PlateNumber, Record }
import ./samples { plate_806_after, six_moves }
import ./species { Species }

// What's forecast for the next of `six_moves`, and the number of the bird that it stops at.
fn foretold(turns: Int, penciled: [(Int, Species)]) -> (List<Int>, Int?) {
  var guesses = no_guesses
  for (number, bird) in penciled { guesses.set(number - 1, bird) }
  forecast = Forecast.of(Known.of(plate_806_after(turns)), guesses, six_moves[turns])
    else panic("the move was refused")
  (
    forecast.course.visits.map(visit => Int(visit.gift)),
    forecast.unguessed.map(figure => figure + 1),
  )
}

test "a forecast stops at the first bird with neither a name nor a guess" {
  expect foretold(0, [(6, :lark)]) == ([5], 7)
  expect foretold(0, [(7, :lark)]) == ([], 6)
  expect foretold(4, []) == ([1], 5)
  expect foretold(4, [(2, :warbler), (5, :chat), (7, :pipit)]) == ([1, 5, 0, 0, -3, 1, 1, 1], none)
}

// No. 5 has "Pays 5 when beside a player." in ink by now.
test "a bird acts by the guess, even against an inked line" {
  expect foretold(4, [(5, :wagtail)]) == ([1, 4, 0, 0, -3], 2)
}

test "with the right guesses, a forecast is what then happens" (
  plate: PlateNumber,
  moves: [Move; 12],
) {
  var meal = Record { plate, opener: :jay }.replay(), guesses = no_guesses
  for figure, bird in meal.flock { guesses.set(figure, bird) }
  for move in moves {
    known = Known.of(meal)
    forecast = Forecast.of(known, guesses.still_open(known.names), move)
    expect meal.send(move) == (forecast is not none)
    course = forecast?.course else continue
    purse = meal.purse(course.payer())
    meal.finish_course()
    expect meal.paid.last()?.visits == course.visits
    expect meal.purse(course.payer()) == purse - course.shortfall()
  }
}
