// How the diners look. Plumage is dealt apart from species, so it gives no habit away.
import random
import ../rules/players { Player, wild_count }

pub type Beak = fine | stout | dagger | sickle
pub type Tail = short | cocked | long | forked | fan
pub type Headgear = bare | tuft | crown | plume | top_hat | boater
pub type Marking = plain | mask | bib | speckles | cheek | bars

pub table Plumage | back: Literal | breast: Literal | cap: Literal | wing: Literal | trim: Literal {
  rose            | "#c98a94"     | "#efb0b0"       | "#b9566f"    | "#8a6470"     | "#f6dcd6"
  lemon           | "#c9b950"     | "#f4dc62"       | "#e9c53c"    | "#777a52"     | "#f8eeb4"
  teal            | "#3f9592"     | "#eed9ac"       | "#25747c"    | "#2c6c7a"     | "#9ed8cc"
  fawn            | "#d0a070"     | "#efcfa6"       | "#dba066"    | "#54463e"     | "#f7efdf"
  violet          | "#8e78b0"     | "#d6c4e2"       | "#6a529a"    | "#5c4e82"     | "#e4cf8a"
  moss            | "#7d9c58"     | "#d8e2a4"       | "#5c8544"    | "#4f7248"     | "#e8b04c"
  slate           | "#7f8890"     | "#dcdcd6"       | "#3c4148"    | "#4a525c"     | "#eeeeea"
  umber           | "#8d6844"     | "#ecdcb8"       | "#71492c"    | "#654630"     | "#d9b77c"
  ivory           | "#e9e1d2"     | "#fffaf0"       | "#fbf6ea"    | "#8e8684"     | "#e2b4a6"
  robin           | "#94805e"     | "#dd5f35"       | "#8a7452"    | "#75603f"     | "#c9b184"
  jay             | "#5b86c4"     | "#e4e8f0"       | "#4673b8"    | "#35609f"     | "#f2f5fa"
}

pub data Build { beak: Beak, tail: Tail, headgear: Headgear, marking: Marking, girth: F64 }

pub fn Plumage.build(self) -> Build {
  (beak, tail, headgear, marking, girth) = @parts()
  Build { beak, tail, headgear, marking, girth }
}

table Plumage.parts(self) -> (Beak, Tail, Headgear, Marking, F64) {
  :rose   => (:stout, :short, :tuft, :mask, 3.0)
  :lemon  => (:fine, :long, :bare, :bib, -2.0)
  :teal   => (:dagger, :short, :bare, :cheek, 0.0)
  :fawn   => (:sickle, :short, :crown, :plain, -3.0)
  :violet => (:fine, :forked, :bare, :mask, -3.0)
  :moss   => (:sickle, :fan, :bare, :cheek, 0.0)
  :slate  => (:stout, :short, :plume, :bars, 6.0)
  :umber  => (:fine, :cocked, :bare, :speckles, 4.0)
  :ivory  => (:stout, :long, :bare, :plain, 7.0)
  :robin  => (:fine, :short, :boater, :plain, 6.0)
  :jay    => (:stout, :long, :top_hat, :cheek, 0.0)
}

pub table of_player(player: Player) -> Plumage {
  :robin => :robin
  :jay   => :jay
}

// A plumage for each figure.
pub fn deal(seed: Int) -> List<Plumage> {
  reserved = Player.all.map(of_player)

  // The species are dealt from stream 0 of the same seed.
  var rng = random.stream(seed, 1)
  rng.sample(Plumage.all.filter(plumage => not reserved.has(plumage)), wild_count) + reserved
}

test "no two diners look alike, and the players always look like themselves" (seed: Int) {
  expect Set.of(deal(seed)).size == 9
  expect deal(seed)[Player.robin.figure] == :robin and deal(seed)[Player.jay.figure] == :jay
}
