// The plate's number, and the caption beside each diner.
import browser
import ../rules/captions { Caption, Line, sightings_to_ink }
import ../rules/guesses { Guesses }
import ../rules/meal { Meal }
import ../rules/players { Player, player_of }
import ../rules/seating { Figure }
import ../rules/species { Species }
import ../wording
import ./brush { Lettering, Pen, faded_ink, fill, line, oval, placed, stroke, tan, write }
import ./layout { Point, caption_width }
import ./motion { Inking, Motion }

const leading = 18.0
pub const small_size = 15.5

pub fn paint_plate_number(pen: Pen, plate: Int) {
  write(pen, "Plate {wording.roman(plate)}.", Point(30.0, 41.0), Lettering {
    ..heading(faded_ink),
    spacing: 1.5,
  })
}

pub fn paint(pen: Pen, meal: Meal, written: [Caption], guesses: Guesses, moving: Motion) {
  // Each bird is given a caption, and no caption but its own.
  claim paint_wild.calls.size == min(moving.diners.size, 7)
  claim before paint_wild(_, _, figure, _, _, _) { figure == paint_wild.calls.size }
  claim before paint_wild(_, _, figure, caption, _, _) { written.get(figure) == caption }
  claim before paint_wild(_, _, figure, _, guess, _) { figure < 7 and guesses.at(figure) == guess }

  for figure, place in moving.diners {
    placed(pen, layout.caption(motion.nearest_seat(place)), () => {
      // A caption fades as its bird leaves one seat, and comes back at the next.
      pen.global_alpha = 1.0 - 2.0 * (place - place.round()).abs()
      match player_of(figure) {
        some(player) => paint_player(pen, meal, player)
        none =>
          paint_wild(pen, meal, figure, written[figure], guesses.at(figure), moving.inking[figure])
      }
    })
  }
}

fn heading(color: Str) -> Lettering {
  Lettering { size: 18.0, style: "small-caps", color, align: :left }
}

fn aside() -> Lettering {
  Lettering { size: small_size, style: "italic", color: faded_ink, align: :left }
}

fn body() -> Lettering { Lettering { size: small_size, align: :left } }
fn row(number: Int) -> Point { Point(0.0, F64(number) * leading) }

fn paint_player(pen: Pen, meal: Meal, player: Player) {
  write(pen, "{player.figure + 1}. {player.title}", row(0), heading(brush.player_ink(player)))
  write(pen, player.latin, row(1), aside())
  write(pen, wording.part(meal, player), row(2), body())
}

fn paint_wild(
  pen: Pen,
  meal: Meal,
  figure: Figure,
  caption: Caption,
  guess: Species?,
  inking: Inking,
) {
  claim any write(_, text, _, _) returned _ { text == "{figure + 1}." }
  claim if caption.name is some(name) {
    any ink_in(_, text, _, _, _) returned _ { text == name.title }
      and any ink_in(_, text, _, _, _) returned _ { text == name.latin }
  } else {
    any write(_, text, _, _) returned _ { text == wording.sightings(meal, figure) }
  }

  claim if caption.name is not none and caption.finder is some(finder) {
    any ink_in(_, text, _, _, _) returned _ { text == wording.credit(finder) }
  }

  claim paint_line.calls.size == 2
  claim before paint_line(_, entry, _, _) { caption.lines.get(paint_line.calls.size) == entry }

  claim paint_guess.calls.size == (if caption.name is none and guess is not none { 1 } else { 0 })
  claim before paint_guess(_, bird, _) { guess == bird }

  // Nothing is inked that the caption doesn't have yet.
  claim write.calls.size == (if caption.name is none { 2 } else { 1 }) + paint_guess.calls.size
  claim before ink_in(_, text, _, _, _) {
    caption.name?.title == text
      or caption.name?.latin == text
      or (caption.finder is some(finder) and text == wording.credit(finder))
      or caption.lines.any(entry => entry.text == text)
  }

  write(pen, "{figure + 1}.", row(0), heading(brush.ink))
  title_start = Point(18.0, 0.0)
  if caption.name is some(name) {
    ink_in(pen, name.title, title_start, heading(brush.ink), inking.name)
    ink_in(pen, name.latin, row(1), aside(), inking.name)
    if caption.finder is some(finder) {
      after_latin = row(1) + Point(pen.measure_text(name.latin).width + 8.0, 0.0)
      ink_in(
        pen,
        wording.credit(finder),
        after_latin,
        Lettering { ..aside(), color: brush.player_ink(finder) },
        inking.credit,
      )
    }
  } else {
    paint_blank(pen, title_start)
    if guess is some(bird) { paint_guess(pen, bird, title_start) }
    write(pen, wording.sightings(meal, figure), row(1), aside())
  }

  for index, entry in caption.lines { paint_line(pen, entry, row(index + 2), inking.lines[index]) }
}

// A guess is written a little askew, over the blank that the name will fill.
fn paint_guess(pen: Pen, bird: Species, blank: Point) {
  placed(pen, blank, () => {
    pen.rotate(-0.025)
    write(pen, "{bird.title}?", Point(3.0, -2.0), Lettering {
      ..brush.penciled(16.5),
      align: :left,
    })
  })
}

fn paint_line(pen: Pen, entry: Line, at: Point, share: F64) {
  claim ink_in.calls.size == (if entry.text is none { 0 } else { 1 })
  claim before ink_in(_, text, _, _, _) { entry.text == text }

  if entry.text is some(text) { return ink_in(pen, text, at, body(), share) }
  sightings = entry.sightings else return paint_blank(pen, at)
  for sighting in 0..sightings_to_ink {
    dot = oval(at + Point(4.0 + F64(sighting) * 10.0, -4.0), 3.2, 3.2)
    stroke(pen, dot, faded_ink, 0.7)
    if sighting < sightings { fill(pen, dot, brush.ink) }
  }

  paint_blank(pen, at + Point(34.0, 0.0))
}

fn paint_blank(pen: Pen, from: Point) {
  pen.set_line_dash([0.1, 3.9])
  stroke(pen, line(from, Point(caption_width - 20.0, from.y)), tan, 1.2)
  pen.set_line_dash(List<F64>())
}

// Writes a share of the text, from the left, with a bead of wet ink where the nib has got to.
fn ink_in(pen: Pen, text: Str, at: Point, lettering: Lettering, share: F64) {
  brush.set_lettering(pen, lettering)
  room = caption_width - at.x
  nib = min(pen.measure_text(text).width, room) * share
  placed(pen, at, () => {
    if share < 1.0 {
      fill(pen, oval(Point(nib, (nib * 0.7).sin() * 3.0 - 4.0), 1.8, 1.8), lettering.color)
      pen.clip(Path2D("M 0 {-leading} H {nib} V {leading} H 0"))
    }

    pen.fill_text(text, 0, 0, max_width: room)
  })
}
