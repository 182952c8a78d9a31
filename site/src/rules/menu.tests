// Meals that are cut short by a call for coffee.
import ./captions
import ./known { Known }
import ./meal { Meal }
import ./pencil { ticket_meal, ticket_moves, unused_pencil }
import ./prizes { listed, piles }
import ./species { Species }

// What each course from this turn on raised, and what it cost.
fn raised(meal: Meal, from: Int) -> List<Text> {
  meal.paid[from..].map(course => "{title(course.number)} {course.collected()} of {course.price()}")
}

test "when the opener calls, Fruit and Coffee come at once" {
  early = ticket_meal(6, [], call_after: 4)
  expect early.menu.struck_off().map(title)
    == ["Fish", "Sorbet", "Roast", "Salad", "Cheese", "Pudding"]
  expect raised(early, 4) == ["Fruit 6 of 12", "Coffee 6 of 12"]
  expect early.winner() == :robin and piles(early) == (72, 68, 72)

  late = ticket_meal(10, [], call_after: 8)
  expect late.menu.struck_off().map(title) == ["Cheese", "Pudding"]
  expect raised(late, 8) == ["Fruit 5 of 12", "Coffee 5 of 12"]
  expect late.winner() == :jay and piles(late) == (49, 56, 134)
}

test "when the other player calls, their course is served first, so that turns are equal" {
  meal = ticket_meal(6, [], call_after: 3)
  expect meal.caller() == :jay and meal.is_over()
  expect meal.paid == ticket_meal(6, [], call_after: 4).paid
}

test "with no call, or one in Pudding, all twelve courses are served" {
  meal = ticket_meal(12, [], call_after: each(none, some(9)))
  expect meal.menu.struck_off().is_empty()
  expect meal.winner() == :jay and piles(meal) == (44, 48, 160)
}

test "a call is refused after another, once Fruit is due, and until a turn's last coin has landed" {
  for (turns, call_after) in [(3, some(3)), (4, some(4)), (10, none), (11, none), (12, none)] {
    var late = ticket_meal(turns, [], call_after: call_after)
    expect not late.call_for_coffee()
  }

  var meal = ticket_meal(3, [(1, 6, :lark)])
  expect meal.send(ticket_moves[3])
  while meal.next_step() is not none {
    expect not meal.call_for_coffee()
    meal.advance()
  }

  expect listed(meal) == "6 robin 2" and meal.call_for_coffee()
}

test "a forecast goes by the price that's due after the call" {
  prices = [3, 4].map(turns => {
    known = Known.of(ticket_meal(turns, [], call_after: turns))
    var pencil = unused_pencil
    expect pencil.ask(known, ticket_moves[turns])
    pencil.forecast(known, ticket_moves[turns])?.course.price()
  })

  expect prices == [13, 12]
}

// With a call after two moves, the first three of these birds are named in Coffee.
pub const jays_guesses: List<(Int, Int, Species?)> = [
  (2, 3, :dipper), (2, 4, :one_upper), (2, 6, :lark), (2, 7, :pipit),
]

test "prizes that are won in Coffee come before the verdict, and can turn it" {
  var meal = ticket_meal(3, jays_guesses, call_after: 2), pencil = unused_pencil
  expect pencil.send(edit meal, ticket_moves[3])
  while meal.current is not none { meal.advance() }
  expect raised(meal, 2) == ["Fruit 7 of 12", "Coffee 9 of 12"] and piles(meal) == (79, 75, 46)
  for _ in 0..3 {
    expect not meal.is_over() and meal.winner() is none and captions.names(meal)[6] is none
    meal.advance()
  }

  expect listed(meal) == "3 jay 2, 4 jay 2, 6 jay 2" and captions.names(meal)[6] == :pipit
  expect meal.winner() == :jay and piles(meal) == (79, 81, 40)
}

test "birds that are only revealed after coffee earn nothing" {
  flock = ticket_meal(0, []).flock
  right = List.filled_by(7, figure => (1, figure + 1, some(flock[figure])))
  meal = ticket_meal(2, right, call_after: 0)
  expect raised(meal, 0) == ["Fruit 11 of 12", "Coffee 13 of 12"]
  expect not captions.names(meal).has(none) and listed(meal) == ""
  expect meal.winner() == :robin and piles(meal) == (81, 79, 24)
}
