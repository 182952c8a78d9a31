// The species that one player has penciled on each bird.
import json { Json }
import ./captions { Names }
import ./players { WildFigure, wild_count }
import ./species { Species }

pub type Guesses { birds: [Species?; wild_count] }
  // No species is on two birds.
  claim every first in 0..wild_count {
    every second in 0..wild_count {
      first == second or @birds[first] is none or @birds[first] != @birds[second]
    }
  }

pub Guesses is Json

pub const no_guesses = Guesses { birds: [none; wild_count] }

pub fn Guesses.at(self, figure: WildFigure) -> Species? { @birds[figure] }
pub fn Guesses.find(self, bird: Species) -> Size? { @birds.find(bird) }

// Giving a species to a second bird takes it off the first. None rubs a guess out.
pub fn Guesses.set(edit self, figure: WildFigure, bird: Species?) {
  claim @at(figure) == bird
  claim every other: WildFigure {
    spec was = (old self).at(other)
    other == figure or @at(other) == (if was == bird { none } else { was })
  }

  if @birds.find(bird) is some(first) { @birds[first] = none }
  @birds[figure] = bird
}

// Once a name is inked, the guesses at that bird or of that species go.
pub fn Guesses.still_open(self, names: Names) -> Guesses {
  claim every figure: WildFigure {
    spec is_settled = names[figure] is not none or names.has(@at(figure))
    result.at(figure) == (if is_settled { none } else { @at(figure) })
  }

  var birds = @birds
  for figure in 0..wild_count {
    if names[figure] is not none or names.has(birds[figure]) { birds[figure] = none }
  }

  Guesses { birds }
}
