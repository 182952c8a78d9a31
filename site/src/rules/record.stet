// The least that has to be saved to bring a meal back. The meal is played again from its moves, so
// a record that has been tampered with still can't break a rule.
import json { Json }
import ./course { Move }
import ./deal
import ./guesses { Guesses, no_guesses }
import ./meal { Meal }
import ./menu { CourseBeforeFruit }
import ./pencil { Pencil, unused_pencil }
import ./players { Player }

// It's printed in Roman numerals, which go no higher.
pub const plate_count = 3999

// A plate's number is the seed that its birds are dealt from.
pub type PlateNumber = Int where 1 <= it <= plate_count

pub fn random_plate() -> PlateNumber { 1 + Random.below(plate_count) }

// Which tab saved a record. Each of a tab's saves has a higher number than the one before.
pub data Stamp { tab: Text, number: Size }
pub Stamp is Json

pub data Record {
  plate: PlateNumber,
  opener: Player,
  moves: List<Move> = [],
  // The guesses that went with each move. A meal that was saved before there were guesses has none.
  guesses: List<Guesses> = [],
  pencil: Pencil = unused_pencil,
  // The course that was due when coffee was called for.
  called_in: CourseBeforeFruit? = none,
  // It's none for a meal that has never been saved, or that was saved before there were stamps.
  stamp: Stamp? = none,
}

pub Record is Json

pub fn Record.of(plate: PlateNumber, meal: Meal, pencil: Pencil) -> Record {
  claim result.plate == plate and result.opener == meal.opener and result.moves == meal.moves()
  claim result.called_in == meal.menu.called_in

  Record {
    plate,
    opener: meal.opener,
    moves: meal.courses().map(course => course.move),
    guesses: meal.courses().map(course => course.guesses),
    pencil,
    called_in: meal.menu.called_in,
  }
}

spec fn Record.call_within(self, move_count: Int) -> CourseBeforeFruit? {
  if @called_in is some(course) and course <= move_count { course } else { none }
}

// A course that was under way comes back finished, so that nobody can take back a move.
pub fn Record.replay(self) -> Meal {
  claim result.flock == deal.flock(@plate) and result.opener == @opener and result.is_at_rest()

  // The moves are made again in order, as far as the first that isn't allowed.
  spec made = result.paid.size
  claim made <= @moves.size and result.moves() == @moves[..made]
  claim if @moves.get(made) is some(next) {
    result.is_over() or result.seating.last_swap == next.gap
  }

  claim every index, course in result.paid {
    course.guesses == (@guesses.get(index) else no_guesses)
  }

  // So is the call, if the moves get that far.
  claim result.menu.called_in == @call_within(made)

  var meal = Meal(deal.flock(@plate), @opener)
  if @called_in == 0 { _ = meal.call_for_coffee() }
  for index, move in @moves {
    invariant meal.is_at_rest() and meal.paid.size == index and meal.moves() == @moves[..index]

    if not meal.send(move, guesses: @guesses.get(index) else no_guesses) { break }
    meal.finish_course()
    if @called_in == index + 1 { _ = meal.call_for_coffee() }
  }

  meal
}

test "a meal comes back from its record" (
  plate: PlateNumber,
  opener: Player,
  sends: List<(Move, Guesses)>,
  pencil: Pencil,
  call_in: CourseBeforeFruit?,
) {
  var meal = Meal(deal.flock(plate), opener)
  for (move, guesses) in sends {
    if call_in == meal.paid.size {
      _ = meal.call_for_coffee()
      expect Record.of(plate, meal, pencil).replay() == meal
    }

    _ = meal.send(move, guesses: guesses)
    saved = json.decode<Record>(json.encode(Record.of(plate, meal, pencil)))
    meal.finish_course()
    expect saved.replay() == meal and saved.pencil == pencil
  }
}

test "a replay stops at a move that isn't allowed" {
  moves = [4, 4, 5].map(gap => Move { gap, direction: :clockwise })
  expect Record { plate: 1, opener: :robin, moves }.replay().paid.size == 1
}

test "a saved call that the moves never get to is dropped" {
  expect Record { plate: 1, opener: :robin, called_in: 2 }.replay().caller() is none
}

test "a meal that was saved before there were guesses or calls still opens" {
  saved = `{"plate":806,"opener":"robin","moves":[{"gap":7,"direction":"clockwise"}]}`
  meal = json.decode<Record>(saved).replay()
  expect meal.purse(:jay) == 91 and meal.paid[0].guesses == no_guesses
  expect meal.menu.turn_count() == 12 and meal.can_call()
}
