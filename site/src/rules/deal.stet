// Who comes to dinner.
import random
import ./meal { Flock }
import ./players { wild_count }
import ./species { Species }

const regulars: List<Species> = [:mimic, :warbler, :dipper]

// The three regulars always come, with four others, and they sit in any order.
pub fn flock(seed: Int) -> Flock {
  var rng = random.new(seed)
  visitors = Species.all.filter(bird => not regulars.has(bird))
  var invited = regulars + rng.sample(visitors, wild_count - regulars.size)
  rng.shuffle(edit invited)

  var seated: Flock = [:mimic; wild_count]
  for figure, bird in invited { seated[figure] = bird }
  seated
}

test "every table has seven different species, among them the three regulars" (seed: Int) {
  birds = flock(seed)
  expect Set.of(birds).size == 7
  expect birds.has(:mimic) and birds.has(:warbler) and birds.has(:dipper)
}

test "each of the 3,999 plates has seven species, and the three regulars" {
  for plate in 1..=3999 {
    birds = Set.of(flock(plate))
    expect birds.size == 7 and birds.has(:mimic) and birds.has(:warbler) and birds.has(:dipper)
  }
}

test "a figure's number doesn't give its species away" {
  figure = each(0..wild_count)
  expect Set.of(List.filled_by(200, seed => flock(seed)[figure])).size == 12
}
