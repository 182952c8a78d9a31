// What the mover has done in pencil since this turn began.
import json { Json }
import ./course { Move }
import ./guesses { Guesses }
import ./known { Known }
import ./meal { Meal }
import ./players { WildFigure }
import ./species { Species }

// `revised` is none until a guess is changed.
pub type Pencil { revised: Guesses? = none }

pub Pencil is Json

pub const unused_pencil = Pencil {}

// The mover's guesses as they stand.
pub fn Pencil.guesses(self, known: Known) -> Guesses {
  (@revised else known.sent).still_open(known.names)
}

pub fn can_guess(known: Known, figure: WildFigure, bird: Species?) -> Bool {
  known.choosing is not none
    and known.names[figure] is none
    and (bird is none or not known.names.has(bird))
}

// None rubs the guess out. Returns false if it isn't allowed.
pub fn Pencil.guess(edit self, known: Known, figure: WildFigure, bird: Species?) -> Bool {
  if not can_guess(known, figure, bird) { return false }
  var revised = @guesses(known)
  revised.set(figure, bird)
  @revised = revised
  true
}

// Makes the move with the guesses as they stand, and leaves the pencil fresh for the next turn.
// Returns false if the move isn't allowed.
pub fn Pencil.send(edit self, edit meal: Meal, move: Move) -> Bool {
  if not meal.send(move, guesses: @guesses(Known.of(meal))) { return false }
  self = unused_pencil
  true
}
