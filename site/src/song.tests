import ./rules/course { Move }
import ./rules/samples { handpicked_meal }

test "a bird who pays 5 calls twice, on a rising note, and five coins clink within its step" {
  var meal = handpicked_meal()
  expect of_next_step(meal, 1.0).is_empty()
  expect meal.send(Move { gap: 5, direction: :clockwise })
  notes = of_next_step(meal, 1.0)
  expect notes.size == 7 and notes.count(note => note.to_hertz > note.from_hertz) == 2
  expect notes.all(note => note.start < 1.0)
}
