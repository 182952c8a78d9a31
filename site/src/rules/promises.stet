// What each line of a caption promises to a player who reads it. The meanings come from the words
// alone, and share nothing with species.stet, so a slip in a line or in a habit can't change both.
import ./species { Offer, Side, Species }

// Whether a line speaks of this offer, and what it then says the bird puts in.
// A line that isn't listed speaks of nothing, so a reworded line has to be given its meaning here.
spec fn reading(line: Str, offer: Offer) -> (Bool, Int) {
  (last, saucer) = (Int(offer.last), Int(offer.saucer))
  match line {
    // A thief put nothing in, so this also speaks of a theft that has left nothing to take.
    "Puts in whatever the last bird did." => (last >= 0 or saucer == 0, max(last, 0))
    "Copies a theft, while coins last." => (last < 0 and saucer > 0, max(last, -saucer))
    "Pays 5 after a lavish 4 or more." => (last >= 4, 5)
    "As a rule pays 1. She had salad." => (last < 4, 1)
    "Takes 3 coins, or the last 1 or 2." => (saucer >= 1, if saucer <= 2 { -saucer } else { -3 })
    "Passes an empty saucer." => (saucer == 0, 0)
    "Pays 4 after a pass or a theft." => (last <= 0, 4)
    "Pays 1 after any bird who paid." => (last > 0, 1)
    "Tops the last bird by 1, up to 5." => (last > 0, min(last + 1, 5))
    "Pays 1 after a pass or a theft." => (last <= 0, 1)
    "Pays 5 in the first three stops." => (offer.stop <= 3, 5)
    "Pays 1 when kept waiting." => (offer.stop > 3, 1)
    "Pays 4 counterclockwise." => (offer.direction == :counterclockwise, 4)
    "Pays 1 clockwise." => (offer.direction == :clockwise, 1)
    "Pays 5 when beside a player." => (offer.is_beside_player, 5)
    "Passes with nobody to impress." => (not offer.is_beside_player, 0)
    "Rounds the saucer up to 5, 10…" => (saucer % 5 != 0, (saucer / 5 + 1) * 5 - saucer)
    "Passes a saucer of 0, 5, 10…" => (saucer % 5 == 0, 0)
    "Pays 4 into a saucer of under 6." => (saucer < 6, 4)
    "Passes a saucer of 6 or more." => (saucer >= 6, 0)
    "Pays 5 into a saucer of 8 or more." => (saucer >= 8, 5)
    "Pays 2 into a saucer of under 8." => (saucer < 8, 2)
    "Pays 5 if the saucer's sum is odd." => (saucer % 2 == 1, 5)
    "Pays 1 if the saucer's sum is even." => (saucer % 2 == 0, 1)
    else => (false, 0)
  }
}

// Whenever a line speaks of what a bird is offered, the bird does just what the line says.
pub proof fn no_caption_lies(bird: Species, side: Side, offer: Offer) {
  spec promise = reading(bird.describe(side), offer)
  claim if promise.0 { bird.gift(offer) == promise.1 }
}

// A sighting counts toward the line that speaks of it, and never toward the other.
pub proof fn sightings_count_toward_what_was_seen(bird: Species, side: Side, offer: Offer) {
  claim (bird.side_shown(offer) == side) == reading(bird.describe(side), offer).0
}

// Whatever the lines say, one that a theft counts toward is inked by thefts alone. So no bird's
// caption tells of its stealing before it has been seen to steal.
pub proof fn only_thefts_ink_a_theft(bird: Species, robbed: Offer, other: Offer) {
  require bird.gift(robbed) < 0
  claim (bird.side_shown(other) == bird.side_shown(robbed)) == (bird.gift(other) < 0)
}
