// What a move would come to, if each bird were what the mover takes it for.
import ./course { Course, Move, Visit, stop_count }
import ./guesses { Guesses }
import ./known { Known }
import ./players { WildFigure, wild_count }

// If a bird has neither a name nor a guess, `course` has just the visits before it.
pub data Forecast { course: Course, unguessed: WildFigure? = none }

// It's none for a move that can't be made.
pub fn Forecast.of(known: Known, guesses: Guesses, move: Move) -> Forecast? {
  if not known.seating.can_swap(move.gap) { return none }
  seating = known.seating.swapped(move.gap)
  var course = Course { number: try known.choosing, sender: known.mover, move }
  for _ in 0..stop_count {
    (figure, offer) = course.next_stop(seating)
    is_wild = figure < wild_count
    bird = if is_wild { known.names[figure] else guesses.at(figure) } else { none }
    if is_wild and bird is none { return Forecast { course, unguessed: figure } }
    course.visits.push(Visit(figure, offer, bird))
  }

  Forecast { course }
}
