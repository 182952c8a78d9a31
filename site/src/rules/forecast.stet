// What a move would come to, if each bird were what the mover takes it for.
import ./course { Course, Move, Visit, stop_count }
import ./guesses { Guesses }
import ./known { Known }
import ./meal { Flock, Meal }
import ./players { WildFigure, wild_count }
import ./seating { Seating }
import ./trip

// If a bird has neither a name nor a guess, `course` has just the visits before it.
pub data Forecast { course: Course, unguessed: WildFigure? = none }

// Whether these birds have the names that are inked, and elsewhere the species that are guessed.
spec fn bears_out(flock: Flock, known: Known, guesses: Guesses) -> Bool {
  every figure: WildFigure {
    if known.names[figure] is some(name) {
      flock[figure] == name
    } else {
      guesses.at(figure) is none or guesses.at(figure) == flock[figure]
    }
  }
}

spec fn is_blank(figure: Int, known: Known, guesses: Guesses) -> Bool {
  0 <= figure < 7 and known.names[figure] is none and guesses.at(figure) is none
}

// It's none for a move that can't be made.
pub fn Forecast.of(known: Known, guesses: Guesses, move: Move) -> Forecast? {
  claim (result is not none) == (known.choosing is not none and known.seating.last_swap != move.gap)
  claim if result is some(forecast) {
    spec course = forecast.course
    spec seating = known.seating.swapped(move.gap)
    course.number == known.choosing
      and course.sender == known.mover
      and course.move == move
      and trip.goes_in_order(course, seating)
      and every flock: Flock {
        if bears_out(flock, known, guesses) { trip.keeps_habits(course, seating, flock) }
      }
  }

  // It stops at the first bird with neither a name nor a guess, and nowhere else.
  claim if result is some(forecast) {
    spec visits = forecast.course.visits
    spec next =
      trip.diner_at(known.seating.swapped(move.gap), known.mover, move.direction, visits.size + 1)
    (every visit in visits { not is_blank(visit.figure, known, guesses) })
      and (if forecast.unguessed is some(figure) {
        figure == next and is_blank(figure, known, guesses)
      } else {
        visits.size == 8
      })
  }

  if not known.seating.can_swap(move.gap) { return none }
  seating = known.seating.swapped(move.gap)
  var course = Course { number: try known.choosing, sender: known.mover, move }
  for made in 0..stop_count {
    invariant course.visits.size == made and trip.goes_in_order(course, seating)

    (figure, offer) = course.next_stop(seating)
    is_wild = figure < wild_count
    bird = if is_wild { known.names[figure] else guesses.at(figure) } else { none }
    if is_wild and bird is none { return Forecast { course, unguessed: figure } }
    course.visits.push(Visit(figure, offer, bird))
  }

  Forecast { course }
}

// When every unnamed bird is guessed rightly, the forecast has just the visits that then happen.
// They're the same whatever guesses the saucer is sent with.
pub proof fn right_guesses_foretell_the_course(
  meal: Meal,
  right: Guesses,
  sent: Guesses,
  move: Move,
) {
  spec known = Known.of(meal)

  require meal.is_at_rest() and not meal.is_over() and meal.seating.can_swap(move.gap)
  require every figure: WildFigure {
    known.names[figure] is not none or right.at(figure) == meal.flock[figure]
  }

  claim Forecast.of(known, right, move) is some(forecast)
    and played(meal, move, sent) is some(course)
    and forecast.unguessed is none
    and forecast.course.visits == course.visits
    and forecast.course.payer() == course.payer()
    and forecast.course.price() == course.price()

  prove bears_out(meal.flock, known, right)
  if Forecast.of(known, right, move) is some(forecast)
      and played(meal, move, sent) is some(course) {
    trips_agree(forecast.course, course, meal.seating.swapped(move.gap), meal.flock, 8)
  }
}

fn played(take meal: Meal, move: Move, guesses: Guesses) -> Course? {
  if not meal.send(move, guesses: guesses) { return none }
  meal.finish_course()
  meal.paid.last()
}

// The seats and the habits leave a trip only one way to go.
proof fn trips_agree(first: Course, second: Course, seating: Seating, flock: Flock, stops: Int) {
  require 0 <= stops <= first.visits.size and stops <= second.visits.size
  require first.sender == second.sender and first.move == second.move
  require trip.goes_in_order(first, seating) and trip.keeps_habits(first, seating, flock)
  require trip.goes_in_order(second, seating) and trip.keeps_habits(second, seating, flock)
  claim first.visits[..stops] == second.visits[..stops]

  if stops > 0 { trips_agree(first, second, seating, flock, stops - 1) }
}
