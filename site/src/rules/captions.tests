import ./course { Move }
import ./deal
import ./samples { handpicked_meal, play }

// Jay's neighbor the Warbler is figure 1. These swaps leave her and the Mimic where they are.
test "a line is inked at its third sighting, and the other line stays blank" {
  var meal = handpicked_meal()
  play(edit meal, 3, :counterclockwise)
  play(edit meal, 4, :counterclockwise)
  expect caption(meal, 1).lines[1] == Line { sightings: none, text: none }

  // She's the fifth stop, and nothing is written until the saucer gets there.
  expect meal.send(Move { gap: 3, direction: :counterclockwise })
  for _ in 0..4 { meal.advance() }
  expect caption(meal, 1).lines[1].text is none
  meal.advance()
  expect caption(meal, 1).lines[1].text == "As a rule pays 1. She had salad."
  expect caption(meal, 1).lines[0] == Line { sightings: 0, text: none }
}

test "a bird that shows only one side is named at its sixth sighting" {
  var meal = handpicked_meal()
  for gap in [3, 4, 3, 4, 3] { play(edit meal, gap, :counterclockwise) }
  expect caption(meal, 1).name is none
  play(edit meal, 4, :counterclockwise)
  expect caption(meal, 1).name == Name { title: "Salad Warbler", latin: "Lactuca tantum" }
}

test "a bird that shows both sides is named at its fourth sighting" {
  var meal = handpicked_meal()
  play(edit meal, 4, :clockwise)
  for gap in [3, 4] { play(edit meal, gap, :counterclockwise) }
  expect caption(meal, 1).name is none
  play(edit meal, 3, :counterclockwise)
  expect caption(meal, 1).name?.title == "Salad Warbler"
}

test "after coffee even what nobody saw is written in" {
  var meal = handpicked_meal()
  for turn in 0..11 { play(edit meal, 3 + turn % 2, :counterclockwise) }
  expect caption(meal, 1).lines[0].text is none
  play(edit meal, 4, :counterclockwise)
  expect caption(meal, 1).lines[0]
    == Line { sightings: 0, text: "Pays 5 after a lavish 4 or more." }
}

// She's Jay's first stop, and takes a full 3 from each of Robin's saucers.
test "a Dipper who found the saucer empty three times isn't said to have emptied it" {
  var meal = handpicked_meal()
  for gap in [7, 0, 7, 0, 7, 0] { play(edit meal, gap, :clockwise) }
  expect caption(meal, 2).lines[1] == Line { sightings: 3, text: "Passes an empty saucer." }
}

// The first swap puts the Mimic just after Jay.
test "a Mimic who has only copied passes isn't said to copy thefts" {
  var meal = handpicked_meal()
  for gap in [0, 4, 7] { play(edit meal, gap, :counterclockwise) }
  expect caption(meal, 0).lines.filter_map(line => line.text)
    == ["Puts in whatever the last bird did."]
}

fn all_captions(meal: Meal) -> List<Caption> {
  List.filled_by(wild_count, figure => caption(meal, figure))
}

fn look_alike(first: Meal, second: Meal) -> Bool {
  seen = [first, second].map(
    meal => (
      meal.courses().flat_map(course => course.visits.map(visit => visit.gift)),
      all_captions(meal).map(written => (written.name, written.lines.map(line => line.text))),
    )
  )
  seen[0] == seen[1]
}

test "two meals with the same moves, payments and ink so far have the same captions" (
  seed: Int,
  figure: WildFigure,
  moves: [Move; 6],
) {
  for stand_in in Species.all {
    var flock = deal.flock(seed)
    var first = Meal(flock, :robin)
    flock[figure] = stand_in
    var second = Meal(flock, :robin)
    for move in moves {
      expect first.send(move) == second.send(move)
      while not first.is_at_rest() and look_alike(first, second) {
        expect all_captions(first) == all_captions(second)
        first.advance()
        second.advance()
      }

      if not look_alike(first, second) { break }
    }
  }
}
