// The few marks that the whole plate is made of.
import browser
import math { tau }
import ../rules/players { Player }
import ./layout { Point }

pub type Pen = CanvasRenderingContext2D

pub const paper = "#f6eedb"
pub const ink = "#382a1e"

// The page's --faded-ink is darker, to be legible on its darker ground. See style.css.
pub const faded_ink = "#77634b"

// Blank lines are in tan, and whatever a player has penciled is in graphite.
pub const tan = "#bba987"
const graphite = "#5f6670"

pub table player_ink(player: Player) -> Str {
  :robin => "#a8401e"
  :jay   => "#2f5899"
}

const typefaces = `"Iowan Old Style", "Palatino Linotype", Palatino, "Liberation Serif", serif`

// Runs `paint` with the origin at `origin`, and then puts the pen back as it was.
pub fn placed(pen: Pen, origin: Point, paint: fn()) {
  pen.save()
  pen.translate(origin.x, origin.y)
  paint()
  pen.restore()
}

pub fn oval(at: Point, radius_x: F64, radius_y: F64) -> Path2D {
  shape = Path2D()
  shape.ellipse(at.x, at.y, radius_x, radius_y, 0, 0, tau)
  shape
}

pub fn line(from: Point, to: Point) -> Path2D { Path2D("M {from.x} {from.y} L {to.x} {to.y}") }

pub fn fill(pen: Pen, shape: Path2D, color: Str) {
  pen.fill_style = color
  pen.fill(shape)
}

pub fn stroke(pen: Pen, shape: Path2D, color: Str, width: F64) {
  pen.stroke_style = color
  pen.line_width = width
  pen.line_cap = :round
  pen.line_join = :round
  pen.stroke(shape)
}

// A flat color inside a fine engraved line.
pub fn tint(pen: Pen, shape: Path2D, color: Str) {
  fill(pen, shape, color)
  stroke(pen, shape, "{ink}b0", 0.55)
}

// A blot of watercolor that fades at its edge. The color has to be six hex digits.
pub fn wash(pen: Pen, at: Point, radius: F64, color: Str, solid_share: F64 = 0.5) {
  blot = pen.create_radial_gradient(at.x, at.y, radius * solid_share, at.x, at.y, radius)
  blot.add_color_stop(0, color)
  blot.add_color_stop(1, "{color}00")
  pen.fill_style = blot
  pen.fill(oval(at, radius, radius))
}

// A feather or a leaf, with its shaft and barbs. The angle is in degrees clockwise from the right.
pub fn blade(pen: Pen, root: Point, angle: F64, length: F64, breadth: F64, color: Str) {
  placed(pen, root, () => {
    pen.rotate(angle.to_radians())
    (near, far) = (length * 0.25, length * 0.85)
    outline = Path2D(
      "M 0 0 C {near} {-breadth} {far} {-breadth} {length} 0 C {far} {breadth} {near} {breadth} 0 0"
    )
    tint(pen, outline, color)
    pen.clip(outline)
    fill(pen, Path2D("M 0 0 H {length} V {breadth} H 0"), "#fffbe938")
    veins = Path2D("M 0 0 H {length}")
    for along in 2..length.to_int_clamped() by 3 {
      veins.add_path(Path2D("M {along + 7} {-breadth} L {along} 0 L {along + 7} {breadth}"))
    }

    stroke(pen, veins, "{ink}48", 0.35)
  })
}

pub data Lettering {
  size: F64,
  style: Text = "",
  color: Text = ink,
  align: CanvasTextAlign = :center,
  spacing: F64 = 0.0,
  typeface: Text = typefaces,
}

// Whatever a player has penciled is gray, and in a hand of its own.
pub fn penciled(size: F64) -> Lettering {
  Lettering { size, style: "italic", color: graphite, typeface: "sans-serif" }
}

pub fn write(pen: Pen, text: Str, at: Point, lettering: Lettering) {
  set_lettering(pen, lettering)
  pen.fill_text(text, at.x, at.y)
}

pub fn set_lettering(pen: Pen, lettering: Lettering) {
  pen.font = "{lettering.style} {lettering.size}px {lettering.typeface}"
  pen.fill_style = lettering.color
  pen.text_align = lettering.align
  pen.letter_spacing = "{lettering.spacing}px"
}

// Paints something once on a canvas of its own, which has `scale` pixels for each unit.
pub fn painted(size: Point, scale: F64, paint: fn(Pen)) -> HTMLCanvasElement {
  canvas = document.create_element("canvas")
  canvas.width = (size.x * scale).round()
  canvas.height = (size.y * scale).round()
  if canvas.get_context("2d") is some(pen) {
    pen.scale(scale, scale)
    paint(pen)
  }

  canvas
}
