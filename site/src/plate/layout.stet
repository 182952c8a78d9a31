// Where things are on the plate, in its own units, with y pointing down.
import math { tau }
import ../rules/seating { Gap, Seat, seat_count }

pub const width = 1280.0
pub const height = 750.0

pub data Point { x: F64, y: F64 }
pub Point is vector

pub fn Point.new(x: F64, y: F64) -> Point { Point { x, y } }
pub fn Point.toward(self, other: Point, share: F64) -> Point { self + (other - self) * share }

pub const center = Point(640.0, 338.0)
pub const table_radii = Point(268.0, 172.0)
pub const saucer_radii = Point(148.0, 80.0)
pub const purse_radii = Point(227.0, 140.0)
pub const bill = Point(606.0, 338.0)
pub const till = Point(689.0, 336.0)

// Where each seat's bird has its feet. They're placed by eye, to leave room for the captions.
const perches = [
  Point(748.0, 168.0), Point(924.0, 272.0), Point(962.0, 420.0),
  Point(868.0, 572.0), Point(640.0, 620.0), Point(412.0, 572.0),
  Point(318.0, 420.0), Point(356.0, 272.0), Point(532.0, 168.0),
]

pub fn perch(seat: Seat) -> Point { perches[seat] }

pub const caption_width = 224.0

// Where the first line of each seat's caption begins.
const caption_starts = [
  Point(846.0, 92.0), Point(1008.0, 192.0), Point(1032.0, 306.0),
  Point(962.0, 492.0), Point(540.0, 664.0), Point(116.0, 492.0),
  Point(40.0, 306.0), Point(56.0, 192.0), Point(220.0, 92.0),
]

pub fn caption(seat: Seat) -> Point { caption_starts[seat] }

// A bird faces the table, so this is 1 for one that looks right, and -1 for one that looks left.
pub fn facing(seat: Seat) -> F64 {
  if perch(seat).x > center.x { -1.0 } else { 1.0 }
}

// Where a bird's beak is as it bows.
pub fn beak(seat: Seat) -> Point { perch(seat) + Point(68.0 * facing(seat), -50.0) }

// How far round the table a seat is, in radians clockwise from the top.
pub fn bearing(seat: F64) -> F64 { (seat + 0.5) / F64(seat_count) * tau }

// A point on an oval round the table's center. A fraction of a seat is on the way to the next.
pub fn round_table(seat: F64, radii: Point) -> Point {
  angle = bearing(seat)
  center + Point(angle.sin() * radii.x, -angle.cos() * radii.y)
}

pub fn swap_mark(gap: Gap) -> Point { round_table(F64(gap) + 0.5, table_radii) }

// How much of the plate is on the screen. Only its middle shows in the Cropped and Sideways
// layouts, which are in site/layouts.css.
pub type Framing = whole | cropped

// A cropped plate may be shown at under half its size.
pub table Framing.numerals(self) -> Numerals {
  :whole   => :usual
  :cropped => :large
}

// The sizes of the table's numerals.
pub table Numerals | pile: F64 | saucer: F64 | diner: F64 | gift: F64 | price: F64 {
  usual            | 14.0      | 15.0        | 17.0       | 22.0      | 21.0
  large            | 25.0      | 25.0        | 27.0       | 28.0      | 26.0
}

// Where a pile's count is written, from the pile.
pub fn Numerals.under_pile(self) -> Point { Point(-2.0, 15.6 + 0.6 * @pile) }
