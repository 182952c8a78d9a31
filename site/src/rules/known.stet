// All that guesses and forecasts are told about a meal. It has no species but those in ink, so they
// can't give one away.
import ./captions { Names }
import ./guesses { Guesses, no_guesses }
import ./meal { Meal }
import ./menu { CourseNumber }
import ./players { Player, WildFigure }
import ./seating { Seating }

pub data Known {
  mover: Player,
  // The course that a move is being chosen for. It's none during a trip, and after coffee.
  choosing: CourseNumber?,
  seating: Seating,
  names: Names,
  // The mover's guesses, as they stood when the mover last sent the saucer.
  sent: Guesses,
}

pub fn Known.of(meal: Meal) -> Known {
  claim (result.choosing is not none) == (meal.is_at_rest() and not meal.is_over())

  mover = meal.mover()
  Known {
    mover,
    choosing: if meal.is_choosing() { meal.menu.served(meal.turn()) } else { none },
    seating: meal.seating,
    names: captions.names(meal),
    sent: meal.courses().last_where(course => course.sender == mover)?.guesses else no_guesses,
  }
}

// Two meals that have looked alike are known alike, whatever their unnamed birds really are.
pub proof fn only_what_was_seen_is_known(first: Meal, second: Meal) {
  require first.opener == second.opener and first.seating == second.seating
  require first.paid == second.paid
    and first.current == second.current
    and first.menu == second.menu
  require first.prizes.next_owed() == second.prizes.next_owed()
  require every figure: WildFigure {
    captions.caption(first, figure).name == captions.caption(second, figure).name
  }

  claim Known.of(first) == Known.of(second)
}
