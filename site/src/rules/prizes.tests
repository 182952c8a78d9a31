import ./captions { caption }
import ./course { Move }
import ./known { Known }
import ./meal { Meal }
import ./menu { CourseBeforeFruit }
import ./pencil { unused_pencil }
import ./record { PlateNumber, Record }
import ./samples { Guess, piles, plate_806_after, prizes_paid, rival_guesses }

test "with no guesses there are no prizes" {
  meal = plate_806_after(4)
  expect piles(meal) == (78, 74, 48)
  expect captions.names(meal) == [:mimic, none, :dipper, :one_upper, none, :lark, none]
}

test "the older right guess earns 2 and the credit, and the other 1" {
  meal = plate_806_after(4, guesses: rival_guesses)
  expect prizes_paid(meal) == "3 jay 2, 3 robin 1, 4 jay 2, 6 robin 2, 6 jay 1"
  expect piles(meal) == (81, 79, 40)
  expect [0, 2, 5].map(figure => caption(meal, figure).finder) == [none, :jay, :robin]
  expect prizes_paid(plate_806_after(6, guesses: rival_guesses)) == prizes_paid(meal)
}

test "guesses count as they stood at the last send" {
  change = Guess { turn: 4, number: 3, bird: :swift }
  changed = plate_806_after(4, guesses: rival_guesses + [change])
  expect prizes_paid(changed) == "3 robin 2, 4 jay 2, 6 robin 2, 6 jay 1"
  expect piles(changed) == (82, 77, 41)

  change_back = Guess { turn: 4, number: 3, bird: :dipper }
  expect plate_806_after(4, guesses: rival_guesses + [change, change_back])
    == plate_806_after(4, guesses: rival_guesses)
}

test "a guess that dates from after a line was inked earns nothing" {
  meal = plate_806_after(6, guesses: [
    Guess { turn: 3, number: 7, bird: :pipit },
    Guess { turn: 4, number: 5, bird: :chat },
  ])
  expect prizes_paid(meal) == "7 robin 2" and piles(meal) == (71, 65, 76)
}

test "a send without the guess breaks its run" {
  made = Guess { turn: 2, number: 5, bird: :chat }
  rubbed_out = Guess { turn: 4, number: 5, bird: none }
  made_again = Guess { turn: 6, number: 5, bird: :chat }
  expect prizes_paid(plate_806_after(6, guesses: [made])) == "5 jay 2"
  expect prizes_paid(plate_806_after(6, guesses: [made, rubbed_out, made_again])) == ""
}

// Most random guesses would be wrong, so `right` pencils whatever the bird really is.
type Stroke = right(WildFigure) | other(WildFigure, Species?)
data Turn { strokes: [Stroke; 5], move: Move }

// A plain version of one player's guess at one bird, which is stamped each time that they send.
data Slip { bird: Species? = none, sent: Species? = none, date: Int = 0, is_late: Bool = false }

fn model_guess(edit slips: [Slip; 7], meal: Meal, figure: Int, bird: Species?) {
  for other in 0..7 {
    is_taken = other == figure or meal.flock[other] == bird
    if is_taken and caption(meal, other).name is not none { return }
  }

  for edit slip in slips {
    if slip.bird == bird { slip.bird = none }
  }

  slips[figure].bird = bird
}

fn model_send(edit slips: [Slip; 7], meal: Meal) {
  for figure in 0..7 {
    bird = slips[figure].bird
    if bird == slips[figure].sent { continue }
    is_late = caption(meal, figure).lines.any(line => line.text is not none)
    slips[figure] = Slip { bird, sent: bird, date: meal.paid.size, is_late }
  }
}

fn model_naming(edit pages: [[Slip; 7]; 2], edit winnings: [Int; 2], figure: Int, bird: Species) {
  right = [0, 1].filter(
    player => pages[player][figure].sent == bird and not pages[player][figure].is_late
  )
  for rank, player in right.sorted_by(player => pages[player][figure].date) {
    winnings[player] += 2 - rank
  }

  for edit slips in pages {
    slips[figure] = Slip {}
    for edit slip in slips {
      if slip.bird == bird { slip = Slip {} }
    }
  }
}

test "guesses and prizes agree with a plain model, and change nothing else" (
  plate: PlateNumber,
  opener: Player,
  turns: [Turn; 8],
  call_in: CourseBeforeFruit?,
) {
  var meal = Record { plate, opener }.replay(), unguessed = Record { plate, opener }.replay()
  var pencil = unused_pencil, pages = [[Slip {}; 7]; 2], winnings = [0, 0]
  for turn in turns {
    if call_in == meal.paid.size { expect meal.call_for_coffee() == unguessed.call_for_coffee() }
    (mover, known) = (Int(meal.mover()), Known.of(meal))
    for stroke in turn.strokes {
      (figure, bird) = match stroke {
        :right(at) => (at, some(meal.flock[at]))
        :other(at, guess) => (at, guess)
      }

      _ = pencil.guess(known, figure, bird)
      model_guess(edit pages[mover], meal, figure, bird)
    }

    for figure, slip in pages[mover] { expect pencil.guesses(known).at(figure) == slip.bird }
    if not unguessed.send(turn.move) { continue }
    unguessed.finish_course()
    model_send(edit pages[mover], meal)
    expect pencil.send(edit meal, turn.move)
    meal.finish_course()
    for figure, bird in meal.flock {
      visits = meal.paid.flat_map(course => course.visits.filter(visit => visit.figure == figure))
      seen = species.Side.all.map(side => visits.count(visit => visit.side == side))
      if seen.sum() >= (if seen.has(0) { 6 } else { 4 }) {
        model_naming(edit pages, edit winnings, figure, bird)
      }
    }

    // The birds that are only revealed take their guesses with them, and earn nothing.
    if meal.is_over() { pages = [[Slip {}; 7]; 2] }

    (robin, jay, waiter) = piles(unguessed)
    expect piles(meal) == (robin + winnings[0], jay + winnings[1], waiter - winnings.sum())
    expect meal.paid.last()?.visits == unguessed.paid.last()?.visits
  }
}
