import ./samples { handpicked_meal, play }
import ./species { Offer }

fn gifts(course: Course) -> List<Int> { course.visits.map(visit => Int(visit.gift)) }

test "the opponent covers what the course lacks" {
  var meal = handpicked_meal()

  // The order is Finch, Pipit, Mimic, Warbler, Jay, Dipper, Chat, Lark.
  play(edit meal, 4, :clockwise)
  expect gifts(meal.paid[0]) == [0, 4, 4, 5, 0, -3, 0, 1]
  expect (meal.purse(:robin), meal.purse(:jay)) == (80, 80)

  // The order is Warbler, Mimic, Finch, Pipit, Robin, Lark, Chat, Dipper.
  play(edit meal, 7, :counterclockwise)
  expect gifts(meal.paid[1]) == [1, 1, 3, 1, 0, 1, 0, -3]
  expect (meal.purse(:robin), meal.purse(:jay)) == (73, 80)
  expect meal.coins.at(:till) == 22 and meal.coins.at(:purse(2)) == 66
}

test "the opponent pockets an excess, and the saucer starts from the sender's new seat" {
  var meal = handpicked_meal()

  // The order is Chat, Finch, Pipit, Mimic, Warbler, Jay, Dipper, Lark.
  play(edit meal, 5, :clockwise)
  expect gifts(meal.paid[0]) == [5, 0, 4, 4, 5, 0, -3, 1]
  expect (meal.purse(:robin), meal.purse(:jay)) == (80, 85)
}

test "a move is refused while the saucer travels, or if it reverses the last swap" {
  var meal = handpicked_meal()
  expect meal.send(Move { gap: 0, direction: :clockwise })
  expect not meal.send(Move { gap: 3, direction: :clockwise })
  meal.finish_course()
  expect not meal.send(Move { gap: 0, direction: :counterclockwise })
  expect meal.mover() == :jay and meal.winner() is none
}

// A plain version of a whole turn, in which `seats` holds figures and `purses` is by figure.
fn model_turn(
  flock: Flock,
  edit seats: List<Int>,
  edit purses: List<Int>,
  sender: Int,
  move: Move,
  price: Int,
) {
  seats.swap(move.gap, (move.gap + 1) % 9)
  var ring = if move.direction == :clockwise { copy seats } else { seats.reversed() }
  while ring[0] != sender { ring.rotate_left(1) }
  var saucer = 0, last = 0
  for stop in 1..9 {
    is_beside_player = ring[stop - 1] >= 7 or ring[(stop + 1) % 9] >= 7
    offer = Offer { last, saucer, stop, direction: move.direction, is_beside_player }
    last = if ring[stop] < 7 { flock[ring[stop]].gift(offer) } else { 0 }
    purses[ring[stop]] -= last
    saucer += last
  }

  purses[if sender == 7 { 8 } else { 7 }] += saucer - price
}

test "whole meals agree with a plain model" (flock: Flock, opener: Player, moves: [Move; 12]) {
  compare_with_model(flock, opener, moves, none)
}

test "so do meals in which either player calls for coffee" (
  flock: Flock,
  opener: Player,
  moves: [Move; 12],
  call_in: CourseBeforeFruit,
) {
  compare_with_model(flock, opener, moves, call_in)
}

fn compare_with_model(flock: Flock, opener: Player, moves: [Move; 12], call_in: Int?) {
  var meal = Meal(flock, opener)
  var seats: List<Int> = [0, 1, 8, 2, 3, 4, 7, 5, 6]
  var purses: List<Int> = [60, 60, 60, 60, 60, 60, 60, 80, 80]
  var sender = Int(opener.figure), last_gap = -1, is_called = false
  for turn, price in [11, 11, 13, 13, 15, 15, 16, 16, 13, 13, 12, 12] {
    if call_in == turn {
      expect meal.call_for_coffee() and meal.caller()?.figure == sender
      is_called = true
    }

    has_equal_turns = sender == opener.figure
    if is_called and has_equal_turns and turn < 10 { continue }

    var move = moves[turn]
    if move.gap == last_gap {
      expect not meal.send(move)
      move.gap = (move.gap + 1) % 9
    }

    play(edit meal, move.gap, move.direction)
    model_turn(flock, edit seats, edit purses, sender, move, price)
    expect List.filled_by(9, figure => Int(meal.coins.at(:purse(figure)))) == purses
    sender = if sender == 7 { 8 } else { 7 }
    last_gap = move.gap
  }

  expect meal.is_over()
  expect not meal.send(Move { gap: (last_gap + 1) % 9, direction: :clockwise })
}
