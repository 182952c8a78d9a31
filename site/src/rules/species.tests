// Each answer here was worked out from the species' caption.

// What the bird does after a theft of 3, a pass, and each gift from 1 to 5.
fn after_each_gift(species: Species) -> List<Int> {
  [-3, 0, 1, 2, 3, 4, 5].map(last => Int(species.gift(Offer { last, saucer: 20 })))
}

expect after_each_gift(:mimic) == [-3, 0, 1, 2, 3, 4, 5]
expect after_each_gift(:warbler) == [1, 1, 1, 1, 1, 5, 5]
expect after_each_gift(:pipit) == [4, 4, 1, 1, 1, 1, 1]
expect after_each_gift(:one_upper) == [1, 1, 2, 3, 4, 5, 5]

// What the bird does with each saucer from 0 coins to 10.
fn with_each_saucer(species: Species) -> List<Int> {
  List.filled_by(11, saucer => Int(species.gift(Offer { saucer })))
}

expect with_each_saucer(:dipper) == [0, -1, -2, -3, -3, -3, -3, -3, -3, -3, -3]
expect with_each_saucer(:finch) == [0, 4, 3, 2, 1, 0, 4, 3, 2, 1, 0]
expect with_each_saucer(:swift) == [4, 4, 4, 4, 4, 4, 0, 0, 0, 0, 0]
expect with_each_saucer(:bunting) == [2, 2, 2, 2, 2, 2, 2, 2, 5, 5, 5]
expect with_each_saucer(:babbler) == [1, 5, 1, 5, 1, 5, 1, 5, 1, 5, 1]

expect Species.lark.gift(Offer { stop: 3 }) == 5
expect Species.lark.gift(Offer { stop: 4 }) == 1
expect Species.wagtail.gift(Offer { direction: :clockwise }) == 1
expect Species.wagtail.gift(Offer { direction: :counterclockwise }) == 4
expect Species.chat.gift(Offer { is_beside_player: true }) == 5
expect Species.chat.gift(Offer { is_beside_player: false }) == 0

test "a Mimic copies a theft only as far as the saucer goes" {
  expect Species.mimic.gift(Offer { last: -3, saucer: 1 }) == -1
}
