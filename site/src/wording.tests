// The plate's claims take these sentences as given, so they're read here.
import ./rules/course { Move }
import ./rules/meal { Flock }
import ./rules/record { Record }
import ./rules/samples { handpicked_meal, jays_guesses, plate_806_after, play, six_moves }
import ./rules/species { Species }

expect [-3, -1, 0, 1, 5].map(signed) == ["−3", "−1", "0", "+1", "+5"]

test "each bill asks for what the waiter then takes" {
  var meal = handpicked_meal()
  for turn, (title, price) in [
    ("Aperitif", 11), ("Olives", 11), ("Soup", 13), ("Oysters", 13), ("Fish", 15), ("Sorbet", 15),
    ("Roast", 16), ("Salad", 16), ("Cheese", 13), ("Pudding", 13), ("Fruit", 12), ("Coffee", 12),
  ] {
    expect bill(meal) == "Course {turn + 1} of 12: {title}, {price} due."
    taken = meal.coins.at(:till)
    play(edit meal, turn % 9, :clockwise)
    expect meal.coins.at(:till) == taken + price
  }

  expect bill(meal) == "The bill is paid."
}

test "after a call, the bill counts only the courses that are served" {
  bills = [(0, 0), (3, 3), (4, 3), (4, 4), (5, 4), (6, 4), (8, 8), (9, 9)].map(
    ((turns, call_after)) => bill(plate_806_after(turns, call_after: call_after))
  )
  expect bills == [
    "Course 1 of 2: Fruit, 12 due.",
    "Course 4 of 6: Oysters, 13 due.",
    "Course 5 of 6: Fruit, 12 due.",
    "Course 5 of 6: Fruit, 12 due.",
    "Course 6 of 6: Coffee, 12 due.",
    "The bill is paid.",
    "Course 9 of 10: Fruit, 12 due.",
    "Course 10 of 12: Pudding, 13 due.",
  ]
}

test "the bill keeps the course just paid until its prizes have landed" {
  (call_after, during, after) = each(
    (none, "Course 4 of 12: Oysters, paid.", "Course 5 of 12: Fish, 15 due."),
    (some(2), "Course 4 of 4: Coffee, paid.", "The bill is paid."),
  )
  var meal = plate_806_after(3, guesses: jays_guesses, call_after: call_after)
  expect meal.send(six_moves[3], guesses: meal.paid[1].guesses)
  while meal.current is not none { meal.advance() }
  for _ in 0..3 {
    expect bill(meal) == during
    meal.advance()
  }

  expect bill(meal) == after
}

test "a course that raises its exact price leaves nothing owing" {
  var meal = handpicked_meal()
  play(edit meal, 4, :clockwise)
  expect outcome(meal.paid[0]) == "Aperitif raised 11 of 11: Jay owes nothing."
  expect part(meal, :jay) == "Sends the saucer round."
  expect part(meal, :robin) == "Passes it on, then settles up."
}

test "whichever player has the fuller purse is the one who's said to win" {
  moves = List.filled_by(12, turn => Move { gap: turn % 9, direction: :clockwise })
  meals = List.filled_by(20, index => Record { plate: index + 1, opener: :robin, moves }.replay())
  (winner, loser, name) =
    each((Player.robin, Player.jay, "Robin"), (Player.jay, Player.robin, "Jay"))
  meal = meals.first_where(played => played.purse(winner) > played.purse(loser))
    else panic("{name} never won")
  expect verdict(meal) == "{name} wins, {meal.purse(winner)} to {meal.purse(loser)}."
  expect part(meal, winner) == "Leaves with the fuller purse."
  expect part(meal, loser) == "Proposes another dinner."
}

test "no sentence names a species in the first three courses" (flock: Flock, moves: [Move; 3]) {
  var meal = Meal(flock, :robin), said = ""
  for move in moves {
    said += headline(meal, move.gap) + pair(meal, move.gap)
    _ = meal.send(move)
    while meal.current is not none {
      said += headline(meal, none)
      meal.advance()
    }
  }

  for figure in 0..7 { said += sightings(meal, figure) }
  expect not Species.all.any(bird => said.contains(bird.title) or said.contains(bird.latin))
}

test "a forecast says what the opponent would pocket" {
  var meal = plate_806_after(0)
  play(edit meal, 7, :clockwise)
  expect forecast(Forecast { course: meal.paid[0] })
    == "It would raise 22 of 11: Jay would pocket 11."
}

test "a call in Pudding is said to strike nothing off" {
  expect call_terms(9)
    == "Fruit and Coffee come after Pudding, so that you have equal turns. "
      + "No course will be struck off. This can't be taken back."
}

test "README.md's first turn goes the same way on every plate" {
  for plate in 1..=3999 {
    var meal = Record { plate, opener: :robin }.replay()
    expect headline(meal, 0) == "Robin swaps No. 1 and No. 2. Which way round?"
    play(edit meal, 0, :clockwise)
    expect headline(meal, none) == "Jay, pick a letter to swap two neighbors."
    expect meal.purse(:robin) == 80 and meal.coins.at(:till) == 11
  }
}
