// Paints one bird, facing right, with its feet at the origin.
import browser
import random { Rng }
import ./brush { Pen, blade, fill, ink, line, oval, placed, stroke, tint, wash }
import ./layout { Point }
import ./plumage { Beak, Plumage, Tail }

// Every portrait fits in a sheet of this size, with the bird's feet at `feet`.
pub const size = Point(180.0, 140.0)
pub const feet = Point(104.0, 120.0)

const eye = Point(26.0, -78.0)
const soot = "#2e2826"
const cream = "#fbf5e6"

pub fn paint(pen: Pen, plumage: Plumage) {
  var rng = random.new(Int(plumage))
  placed(pen, feet, () => {
    paint_legs(pen)
    paint_tail(pen, plumage)
    paint_crest(pen, plumage)
    paint_body(pen, plumage, edit rng)
    paint_wing(pen, plumage)
    paint_face(pen, plumage)
    paint_evening_dress(pen, plumage)
  })
}

fn paint_legs(pen: Pen) {
  stroke(
    pen,
    Path2D("M -9 -18 L -4 0 m -5 3 q 5 -6 10 0 M 3 -18 L 8 -1 m -5 3 q 5 -6 10 1"),
    "#6b5040",
    1.3,
  )
}

// Each feather's angle and length.
table tail_feathers(tail: Tail) -> List<(F64, F64)> {
  :short  => [(170.0, 40.0), (152.0, 40.0), (161.0, 44.0)]
  :cocked => [(252.0, 42.0), (224.0, 40.0), (243.0, 46.0), (233.0, 45.0)]
  :long   => [(171.0, 48.0), (155.0, 50.0), (166.0, 62.0), (161.0, 68.0)]
  :forked => [(174.0, 64.0), (150.0, 66.0), (168.0, 36.0), (157.0, 36.0)]
  :fan    => [(222.0, 42.0), (152.0, 42.0), (208.0, 46.0), (166.0, 46.0), (194.0, 48.0), (180.0, 48.0)]
}

fn paint_tail(pen: Pen, plumage: Plumage) {
  for index, (angle, length) in tail_feathers(plumage.build().tail) {
    color = if index < 2 { plumage.wing } else { plumage.back }
    blade(pen, Point(-27.0, -29.0), angle, length, 5.5, color)
  }
}

fn paint_crest(pen: Pen, plumage: Plumage) {
  match plumage.build().headgear {
    :tuft => for angle in [196.0, 208.0, 220.0, 232.0] {
      blade(pen, Point(22.0, -86.0), angle, 29.0, 5.0, plumage.cap)
    }
    :crown => for degrees in 190..=290 by 20 {
      angle = F64(degrees)
      root = Point(18.0, -84.0)
      blade(pen, root, angle, 30.0, 5.5, plumage.cap)
      wash(pen, root + Point(angle.to_radians().cos(), angle.to_radians().sin()) * 27.0, 3.6, soot)
    }
    :plume => tint(
      pen,
      Path2D("M 19 -89 C 13 -110 34 -116 35 -104 C 34 -98 29 -102 27 -104 Q 20 -105 21 -89"),
      soot,
    )
    :bare | :top_hat | :boater => {}
  }
}

fn body_outline(girth: F64) -> Path2D {
  head = "M 37 -79 C 34 -89 22 -94 12 -89 C 4 -85 2 -78 -3 -72"
  back = "C {-15.0 - girth} {-64.0 - girth} -28 -48 -41 -25"
  belly = "C -28 -21 -18 {-16.0 + girth} -2 {-16.0 + girth * 0.6}"
  breast = "C {19.0 + girth} {-18.0 + girth} {34.0 + girth} -34 {34.0 + girth} -52"
  Path2D("{head} {back} {belly} {breast} C {34.0 + girth} -61 35 -65 38 -71 Z")
}

fn paint_body(pen: Pen, plumage: Plumage, edit rng: Rng) {
  outline = body_outline(plumage.build().girth)
  pen.save()
  pen.clip(outline)
  fill(pen, outline, plumage.back)
  wash(pen, Point(0.0, -14.0), 40.0, cream)
  wash(pen, Point(32.0, -50.0), 34.0, plumage.breast, solid_share: 0.62)
  wash(pen, Point(17.0, -92.0), 21.0, plumage.cap)
  paint_marking(pen, plumage, edit rng)
  paint_down(pen, edit rng)

  // Watercolor dries darker at its edge.
  for breadth in [9.0, 5.0, 2.0] { stroke(pen, outline, "{plumage.wing}1c", breadth) }
  pen.restore()
  stroke(pen, outline, "{ink}c0", 0.65)
}

fn paint_marking(pen: Pen, plumage: Plumage, edit rng: Rng) {
  match plumage.build().marking {
    :plain => {}
    :mask => fill(pen, Path2D("M 39 -80 Q 24 -86 8 -76 Q 24 -71 39 -72"), "{soot}d8")
    :bib => fill(pen, Path2D("M 39 -72 Q 22 -70 26 -60 Q 30 -52 38 -48"), "{soot}d8")
    :cheek => wash(pen, Point(22.0, -71.0), 11.0, cream, solid_share: 0.6)
    :speckles => for _ in 0..60 {
      fill(
        pen,
        oval(Point(rng.float() * 42.0, -64.0 + rng.float() * 44.0), 0.8, 1.5),
        "{plumage.wing}c0",
      )
    }
    :bars => for y in -60..-16 by 5 {
      stroke(pen, Path2D("M -10 {y - 4} Q 18 {y + 6} 44 {y}"), "{plumage.wing}90", 1.1)
    }
  }
}

// Hundreds of hairlines, which lie flat on the crown and curve down and back under the belly.
fn paint_down(pen: Pen, edit rng: Rng) {
  for index in 0..900 {
    root = Point(-42.0 + rng.float() * 86.0, -94.0 + rng.float() * 86.0)
    angle = (108.0 + (root.y + 56.0).abs() * 1.3 + max(0.0, 10.0 - root.x) * 0.5).to_radians()
    tip = root + Point(angle.cos(), angle.sin()) * (2.5 + rng.float() * 4.0)
    stroke(pen, line(root, tip), if index % 2 == 0 { "{ink}30" } else { "#ffffff48" }, 0.4)
  }
}

// The wing is laid like a roof, from the long flight feathers up to the shoulder.
fn paint_wing(pen: Pen, plumage: Plumage) {
  for index in 0..6 {
    rank = F64(index)
    blade(
      pen,
      Point(10.0 - rank * 2.2, -45.0 - rank * 3.4),
      159.0 - rank * 4.4,
      60.0 - rank * 3.0,
      6.0,
      plumage.wing,
    )
  }

  for (length, color) in [(31.0, plumage.trim), (25.0, plumage.wing), (16.0, plumage.back)] {
    for index in 0..6 {
      rank = F64(index)
      root = Point(14.0 - rank * rank * 0.5, -48.0 - rank * 3.8)
      blade(pen, root, 146.0 - rank * 2.0, length, 4.6, color)
    }
  }

  wash(pen, Point(7.0, -60.0), 11.0, plumage.back, solid_share: 0.3)
}

table beak_shape(beak: Beak) -> (Str, Str) {
  :fine   => ("M 36 -78.5 Q 44 -77.5 50 -74.5 Q 43 -72.5 36.5 -72 L 34 -74.5 Z M 34 -74.5 H 49", "#7c6852")
  :stout  => ("M 36 -81 Q 45 -80 49 -74 Q 43 -69 36.5 -69.5 L 33.5 -74 Z M 34 -74 H 48", "#e2bc72")
  :dagger => ("M 36 -79.5 Q 52 -78 64 -74 Q 50 -71 36.5 -71 L 33 -75 Z M 33 -75 L 62 -74", "#b9653e")
  :sickle => ("M 36 -78.5 Q 55 -78 65 -64 Q 52 -73 36.5 -72.5 L 34 -75 Z", "#5e5044")
}

fn paint_face(pen: Pen, plumage: Plumage) {
  (outline, color) = beak_shape(plumage.build().beak)
  tint(pen, Path2D(outline), color)
  fill(pen, oval(eye, 3.7, 3.7), "{cream}d0")
  fill(pen, oval(eye, 2.7, 2.7), "#1c1410")
  fill(pen, oval(eye + Point(0.9, -1.0), 0.85, 0.85), "#ffffff")
}

// Only the players have dressed for dinner.
fn paint_evening_dress(pen: Pen, plumage: Plumage) {
  (height, felt, ribbon) = match plumage.build().headgear {
    :top_hat => (20, "#3c3a42", "#35609f")
    :boater => (10, "#e8cf8e", "#a8321e")
    else => return
  }

  placed(pen, Point(18.0, -89.0), () => {
    pen.rotate(-0.16)
    tint(pen, Path2D("M -10 0 l -1 {-height} q 11 -3 22 0 L 10 0 Z"), felt)
    tint(pen, Path2D("M -10 0 v -6 h 20 v 6 Z"), ribbon)
    tint(pen, oval(Point(0.0, 0.0), 18.0, 2.2), felt)
  })

  tint(pen, Path2D("M 33 -62 l -9 -5 v 10 Z l 9 -5 v 10 Z"), felt)
  tint(pen, oval(Point(33.0, -62.0), 2.0, 2.3), ribbon)
}
