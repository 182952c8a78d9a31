// Meals that are cut short by a call for coffee.
import ./captions
import ./known { Known }
import ./meal { Meal }
import ./pencil { unused_pencil }
import ./samples { Guess, jays_guesses, piles, plate_806_after, prizes_paid, six_moves }

// What each course from this turn on raised, and what it cost.
fn raised(meal: Meal, from: Int) -> List<Text> {
  meal.paid[from..].map(course => "{title(course.number)} {course.collected()} of {course.price()}")
}

test "when the opener calls, Fruit and Coffee come at once" {
  early = plate_806_after(6, call_after: 4)
  expect early.menu.struck_off().map(title)
    == ["Fish", "Sorbet", "Roast", "Salad", "Cheese", "Pudding"]
  expect raised(early, 4) == ["Fruit 6 of 12", "Coffee 6 of 12"]
  expect early.winner() == :robin and piles(early) == (72, 68, 72)

  late = plate_806_after(10, call_after: 8)
  expect late.menu.struck_off().map(title) == ["Cheese", "Pudding"]
  expect raised(late, 8) == ["Fruit 5 of 12", "Coffee 5 of 12"]
  expect late.winner() == :jay and piles(late) == (49, 56, 134)
}

test "when the other player calls, their course is served first, so that turns are equal" {
  meal = plate_806_after(6, call_after: 3)
  expect meal.caller() == :jay and meal.is_over()
  expect meal.paid == plate_806_after(6, call_after: 4).paid
}

test "with no call, or one in Pudding, all twelve courses are served" {
  meal = plate_806_after(12, call_after: each(none, some(9)))
  expect meal.menu.struck_off().is_empty()
  expect meal.winner() == :jay and piles(meal) == (44, 48, 160)
}

test "a call is refused after another, once Fruit is due, and until a turn's last coin has landed" {
  for (turns, call_after) in [(3, some(3)), (4, some(4)), (10, none), (11, none), (12, none)] {
    var late = plate_806_after(turns, call_after: call_after)
    expect not late.call_for_coffee()
  }

  var meal = plate_806_after(3, guesses: [Guess { turn: 1, number: 6, bird: :lark }])
  expect meal.send(six_moves[3])
  while meal.next_step() is not none {
    expect not meal.call_for_coffee()
    meal.advance()
  }

  expect prizes_paid(meal) == "6 robin 2" and meal.call_for_coffee()
}

test "a forecast goes by the price that's due after the call" {
  prices = [3, 4].map(turns => {
    known = Known.of(plate_806_after(turns, call_after: turns))
    var pencil = unused_pencil
    expect pencil.ask(known, six_moves[turns])
    pencil.forecast(known, six_moves[turns])?.course.price()
  })

  expect prices == [13, 12]
}

test "prizes that are won in Coffee come before the verdict, and can turn it" {
  var meal = plate_806_after(3, guesses: jays_guesses, call_after: 2), pencil = unused_pencil
  expect pencil.send(edit meal, six_moves[3])
  while meal.current is not none { meal.advance() }
  expect raised(meal, 2) == ["Fruit 7 of 12", "Coffee 9 of 12"] and piles(meal) == (79, 75, 46)
  for _ in 0..3 {
    expect not meal.is_over() and meal.winner() is none and captions.names(meal)[6] is none
    meal.advance()
  }

  expect prizes_paid(meal) == "3 jay 2, 4 jay 2, 6 jay 2" and captions.names(meal)[6] == :pipit
  expect meal.winner() == :jay and piles(meal) == (79, 81, 40)
}

test "birds that are only revealed after coffee earn nothing" {
  flock = plate_806_after(0).flock
  right = List.filled_by(7, figure => Guess { turn: 1, number: figure + 1, bird: flock[figure] })
  meal = plate_806_after(2, guesses: right, call_after: 0)
  expect raised(meal, 0) == ["Fruit 11 of 12", "Coffee 13 of 12"]
  expect not captions.names(meal).has(none) and prizes_paid(meal) == ""
  expect meal.winner() == :robin and piles(meal) == (81, 79, 24)
}
