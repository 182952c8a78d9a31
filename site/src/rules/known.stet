// All that guesses and forecasts are told about a meal. It has no species but those in ink, so they
// can't give one away.
import ./captions { Names }
import ./guesses { Guesses, no_guesses }
import ./meal { Meal }
import ./menu { CourseNumber }
import ./players { Player }
import ./seating { Seating }

pub data Known {
  mover: Player,
  // The course that a move is being chosen for. It's none during a trip, and after coffee.
  choosing: CourseNumber?,
  seating: Seating,
  names: Names,
  // The mover's guesses, as they stood when the mover last sent the saucer.
  sent: Guesses,
}

pub fn Known.of(meal: Meal) -> Known {
  mover = meal.mover()
  Known {
    mover,
    choosing: if meal.is_at_rest() { CourseNumber.of(meal.paid.size) } else { none },
    seating: meal.seating,
    names: captions.names(meal),
    sent: meal.courses().last_where(course => course.sender == mover)?.guesses else no_guesses,
  }
}
