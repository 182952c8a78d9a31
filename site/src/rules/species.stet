// The species, and what each does when the saucer reaches it.
import ./seating { Direction }

pub const most_given = 5
pub const most_taken = 3
const lavish = 4

// The coins that a diner puts in the saucer. It's negative if they're taken out.
pub type Gift = Int where -most_taken <= it <= most_given

pub table Species | title: Str            | latin: Str {
  mimic           | "Lesser Mimic"        | "Idem idem"
  warbler         | "Salad Warbler"       | "Lactuca tantum"
  dipper          | "Change Dipper"       | "Cinclus kleptus"
  pipit           | "Apologetic Pipit"    | "Mea culpa"
  one_upper       | "Greater One-upper"   | "Plus ultra"
  lark            | "Early Lark"          | "Vermis primus"
  wagtail         | "Widdershins Wagtail" | "Vice versa"
  chat            | "Fawning Chat"        | "Ecce ego"
  finch           | "Rounding Finch"      | "Pedanticus rotundus"
  swift           | "Vanishing Swift"     | "Exit ad latrinam"
  bunting         | "Bandwagon Bunting"   | "Ego quoque"
  babbler         | "Odd Babbler"         | "Non sequitur"
}

// All that a bird notices. `last` is what the diner just before did, and a player passes with 0.
// The sender's neighbor is stop 1.
pub data Offer {
  last: Gift = 0,
  saucer: Size = 0,
  stop: Int = 1,
  direction: Direction = :clockwise,
  is_beside_player: Bool = false,
}

// Every habit has two sides: what the bird does on its cue, and what it does otherwise.
pub type Side = cued | otherwise

pub fn Species.side_shown(self, offer: Offer) -> Side {
  is_cued = match self {
    :mimic => offer.last >= 0 or offer.saucer == 0
    :warbler => offer.last >= lavish
    :dipper => offer.saucer > 0
    :pipit => offer.last <= 0
    :one_upper => offer.last > 0
    :lark => offer.stop <= 3
    :wagtail => offer.direction == :counterclockwise
    :chat => offer.is_beside_player
    :finch => offer.saucer % 5 != 0
    :swift => offer.saucer < 6
    :bunting => offer.saucer >= 8
    :babbler => offer.saucer % 2 == 1
  }

  if is_cued { :cued } else { :otherwise }
}

pub fn Species.gift(self, offer: Offer) -> Gift {
  // No bird takes a coin that isn't there, and only the Dipper and its Mimic take any.
  claim offer.saucer + result >= 0
  claim if result < 0 { self == :dipper or (self == :mimic and offer.last < 0) }

  // These are the three habits that the brief gives.
  claim if self == :mimic and offer.saucer + offer.last >= 0 { result == offer.last }
  claim if self == :warbler {
    result == (if offer.last >= 4 { 5 } else { 1 })
  }

  claim if self == :dipper { result == -min(3, offer.saucer) }

  (on_cue, otherwise) = @urges(offer)
  max(if @side_shown(offer) == :cued { on_cue } else { otherwise }, -offer.saucer)
}

// What the bird would like to put in on its cue, and what otherwise.
fn Species.urges(self, offer: Offer) -> (Int, Int) {
  match self {
    :mimic => (offer.last, offer.last)
    :dipper => (-most_taken, 0)
    :warbler | :lark | :babbler => (5, 1)
    :pipit | :wagtail => (4, 1)
    :one_upper => (min(offer.last + 1, most_given), 1)
    :chat => (5, 0)
    :finch => (5 - offer.saucer % 5, 0)
    :swift => (4, 0)
    :bunting => (5, 2)
  }
}

// Either side may be inked in first, so each sentence has to make sense alone.
pub table Species.describe(self, side: Side) -> Str {
  :mimic     | :cued      => "Puts in whatever the last bird did."
  :mimic     | :otherwise => "Copies a theft, while coins last."
  :warbler   | :cued      => "Pays 5 after a lavish 4 or more."
  :warbler   | :otherwise => "As a rule pays 1. She had salad."
  :dipper    | :cued      => "Takes 3 coins, or the last 1 or 2."
  :dipper    | :otherwise => "Passes an empty saucer."
  :pipit     | :cued      => "Pays 4 after a pass or a theft."
  :pipit     | :otherwise => "Pays 1 after any bird who paid."
  :one_upper | :cued      => "Tops the last bird by 1, up to 5."
  :one_upper | :otherwise => "Pays 1 after a pass or a theft."
  :lark      | :cued      => "Pays 5 in the first three stops."
  :lark      | :otherwise => "Pays 1 when kept waiting."
  :wagtail   | :cued      => "Pays 4 counterclockwise."
  :wagtail   | :otherwise => "Pays 1 clockwise."
  :chat      | :cued      => "Pays 5 when beside a player."
  :chat      | :otherwise => "Passes with nobody to impress."
  :finch     | :cued      => "Rounds the saucer up to 5, 10…"
  :finch     | :otherwise => "Passes a saucer of 0, 5, 10…"
  :swift     | :cued      => "Pays 4 into a saucer of under 6."
  :swift     | :otherwise => "Passes a saucer of 6 or more."
  :bunting   | :cued      => "Pays 5 into a saucer of 8 or more."
  :bunting   | :otherwise => "Pays 2 into a saucer of under 8."
  :babbler   | :cued      => "Pays 5 if the saucer's sum is odd."
  :babbler   | :otherwise => "Pays 1 if the saucer's sum is even."
}
