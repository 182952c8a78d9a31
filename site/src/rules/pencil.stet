// What the mover has done in pencil since this turn began.
import json { Json }
import ./course { Move }
import ./forecast { Forecast }
import ./guesses { Guesses }
import ./known { Known }
import ./meal { Meal }
import ./players { WildFigure }
import ./species { Species }

pub const forecasts_per_turn = 3

// `revised` is none until a guess is changed.
pub type Pencil { revised: Guesses? = none, pub readonly forecast_moves: List<Move> = [] }
  claim @forecast_moves.size <= 3

pub Pencil is Json

pub const unused_pencil = Pencil {}

// The mover's guesses as they stand.
pub fn Pencil.guesses(self, known: Known) -> Guesses {
  (@revised else known.sent).still_open(known.names)
}

pub fn can_guess(known: Known, figure: WildFigure, bird: Species?) -> Bool {
  known.choosing is not none
    and known.names[figure] is none
    and (bird is none or not known.names.has(bird))
}

// None rubs the guess out. Returns false if it isn't allowed.
pub fn Pencil.guess(edit self, known: Known, figure: WildFigure, bird: Species?) -> Bool {
  spec is_inked = any other: WildFigure {
    known.names[other] is some(name) and (other == figure or bird == name)
  }

  claim result == (known.choosing is not none and not is_inked)
  claim if not result { identical(self, old self) }
  claim @forecast_moves == old @forecast_moves
  claim if result {
    every other: WildFigure {
      spec was = (old self).guesses(known).at(other)
      @guesses(known).at(other)
        == (if other == figure { bird } else if was == bird { none } else { was })
    }
  }

  if not can_guess(known, figure, bird) { return false }
  var revised = @guesses(known)
  revised.set(figure, bird)
  @revised = revised
  true
}

pub fn Pencil.forecasts_left(self) -> Int { forecasts_per_turn - @forecast_moves.size }

// Asking again costs nothing. Returns false if none is left, or if the move can't be made.
pub fn Pencil.ask(edit self, known: Known, move: Move) -> Bool {
  spec asked = old @forecast_moves
  spec is_legal = known.choosing is not none and known.seating.last_swap != move.gap
  claim result == (is_legal and (asked.has(move) or asked.size < 3))
  claim @forecast_moves == (if result and not asked.has(move) { asked + [move] } else { asked })
  claim @revised == old @revised

  if known.choosing is none or not known.seating.can_swap(move.gap) { return false }
  if @forecast_moves.has(move) { return true }
  if @forecasts_left() == 0 { return false }
  @forecast_moves.push(move)
  true
}

// It's worked out afresh, and so follows any changed guess. It's none unless it was asked for.
pub fn Pencil.forecast(self, known: Known, move: Move) -> Forecast? {
  if @forecast_moves.has(move) { Forecast.of(known, @guesses(known), move) } else { none }
}

// Makes the move with the guesses as they stand, and leaves the pencil fresh for the next turn.
// Returns false if the move isn't allowed.
pub fn Pencil.send(edit self, edit meal: Meal, move: Move) -> Bool {
  claim result == old (meal.is_at_rest() and not meal.is_over() and meal.seating.can_swap(move.gap))
  claim if result {
    @forecasts_left() == 3 and meal.current?.guesses == (old self).guesses(Known.of(old meal))
  } else {
    identical(self, old self) and identical(meal, old meal)
  }

  if not meal.send(move, guesses: @guesses(Known.of(meal))) { return false }
  self = unused_pencil
  true
}
