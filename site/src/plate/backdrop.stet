// What never moves: the paper, the table and the twigs that the diners perch on.
import browser
import math { pi }
import random { Rng }
import ../rules/seating { Seat, seat_count }
import ./brush {
  Lettering, Pen, faded_ink, fill, ink, line, oval, placed, stroke, tint, wash, write,
}
import ./layout { Point, center, height, table_radii, width }

const cloth_drop = 22.0
const embroidery = "#8fa391"
const leaf_colors: List<Text> = ["#9fae7c", "#8aa07a", "#b3b884"]
const berry_colors: List<Text> = ["#c8705a", "#e6c8bd", "#8088a8"]

pub fn paint(pen: Pen) {
  // A fixed seed prints the same plate every time.
  var rng = random.new(1827)
  paint_paper(pen, edit rng)
  paint_heading(pen)
  paint_table(pen)
  for seat in 0..seat_count { paint_twig(pen, seat, edit rng) }
}

fn paint_paper(pen: Pen, edit rng: Rng) {
  aging = pen.create_radial_gradient(center.x, center.y, 380, center.x, center.y, 860)
  aging.add_color_stop(0, brush.paper)
  aging.add_color_stop(1, "#ead9b6")
  pen.fill_style = aging
  pen.fill_rect(0, 0, width, height)

  pen.fill_style = "#8a6a3a12"
  for _ in 0..5000 {
    pen.fill_rect(rng.float() * width, rng.float() * height, 0.6 + rng.float() * 2.0, 0.7)
  }

  pen.global_alpha = 0.06
  for _ in 0..40 {
    wash(pen, Point(rng.float() * width, rng.float() * height), 2.0 + rng.float() * 10.0, "#a87838")
  }

  pen.global_alpha = 1
}

fn paint_heading(pen: Pen) {
  for (inset, weight) in [(12.0, 1.4), (16.0, 0.5)] {
    stroke(
      pen,
      Path2D("M {inset} {inset} H {width - inset} V {height - inset} H {inset} Z"),
      faded_ink,
      weight,
    )
  }

  write(pen, "FIELD GUIDE TO THE BILL", Point(center.x, 43.0), Lettering {
    size: 20.0,
    spacing: 5.0,
  })
}

fn paint_table(pen: Pen) {
  placed(pen, center + Point(0.0, 50.0), () => {
    pen.scale(1, 0.62)
    pen.global_alpha = 0.3
    wash(pen, Point(0.0, 0.0), 340.0, "#a9ad8a", solid_share: 0.72)
  })

  paint_folds(pen)
  tint(pen, oval(center, table_radii.x, table_radii.y), "#fdfaf0")
  stroke(pen, oval(center, table_radii.x - 5.0, table_radii.y - 4.0), embroidery, 1.2)
  stroke(pen, oval(center, table_radii.x - 9.0, table_radii.y - 7.0), embroidery, 0.4)
}

// The cloth hangs in scallops from the near half of the table's edge.
fn paint_folds(pen: Pen) {
  fold_count = 30
  for fold in 0..fold_count {
    from = on_near_edge(F64(fold) / F64(fold_count))
    to = on_near_edge(F64(fold + 1) / F64(fold_count))
    sag = from.toward(to, 0.5) + Point(0.0, cloth_drop + 9.0)
    outline = "M {from.x} {from.y - 1.0} v {cloth_drop} Q {sag.x} {sag.y} {to.x} {to.y + cloth_drop} V {to.y - 1.0}"
    tint(pen, Path2D(outline), if fold % 2 == 0 { "#f3eddc" } else { "#dde2cf" })
  }
}

fn on_near_edge(share: F64) -> Point {
  center + Point((share * pi).cos() * table_radii.x, (share * pi).sin() * table_radii.y)
}

fn paint_twig(pen: Pen, seat: Seat, edit rng: Rng) {
  placed(pen, layout.perch(seat), () => {
    pen.scale(layout.facing(seat), 1)
    for (x, y, angle) in [
      (-30.0, 6.0, 140.0), (-14.0, 4.0, 40.0), (24.0, 1.0, 30.0), (33.0, -2.0, -25.0),
    ] {
      color = leaf_colors[rng.below(leaf_colors.size)]
      brush.blade(
        pen,
        Point(x, y),
        angle + rng.normal() * 9.0,
        18.0 + rng.float() * 7.0,
        6.5,
        color,
      )
    }

    tint(pen, Path2D("M -48 7 Q -20 -1 4 0 T 36 -4 Q 24 4 4 4 T -46 13 Z"), "#a08665")
    stroke(
      pen,
      Path2D("M -42 9 l 9 -3 M -28 6 l 12 -2 M -8 3 h 9 M 12 3 l 1 8 M 12 3 l 6 9"),
      faded_ink,
      0.5,
    )
    for berry in [Point(12.0, 13.0), Point(19.0, 14.0)] {
      tint(pen, oval(berry, 3.2, 3.2), berry_colors[seat % berry_colors.size])
      fill(pen, oval(berry - Point(1.0, 1.0), 0.9, 0.9), "#ffffffb0")
    }
  })
}
