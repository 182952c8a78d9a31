// The canvas, and the loop that keeps it painted.
import browser
import ../game
import ./backdrop
import ./bill
import ./brush { Pen, painted }
import ./diners
import ./finale
import ./labels
import ./layout { Framing, Point }
import ./money
import ./motion { Motion }
import ./plumage
import ./portrait
import ./route

// When a browser restarts its graphics, it gives every canvas back blank, the prints among them.
var are_prints_wiped = false

pub view Plate() {
  <canvas
    role="img"
    aria-label="A natural history plate of nine birds round a table"
    on.mount={await keep_painted(element)}
  ></canvas>
}

// The slow paintings. They're kept until the canvas changes size, or the browser wipes them.
data Prints {
  scale: F64,
  backdrop: HTMLCanvasElement,
  portraits: List<HTMLCanvasElement>,
  stacks: List<HTMLCanvasElement>,
}

fn Prints.new(scale: F64) -> Prints {
  paper = painted(Point(layout.width, layout.height), scale, pen => backdrop.paint(pen))

  // Things that move have twice the pixels, so that they stay sharp wherever they're put.
  portraits = plumage.deal(game.plate)
    .map(look => painted(portrait.size, scale * 2.0, pen => portrait.paint(pen, look)))
  stacks = List.filled_by(
    money.coins_in_stack,
    index => painted(money.stack_size, scale * 2.0, pen => money.paint_stack(pen, index + 1)),
  )
  Prints { scale, backdrop: paper, portraits, stacks }
}

// How many of the screen's pixels there are to a unit of the plate.
fn scale_of(canvas: HTMLCanvasElement) -> F64 {
  (F64(canvas.client_width) * window.device_pixel_ratio / layout.width).clamp(0.25, 2.5)
}

// layouts.css decides at which sizes the plate is cropped.
fn framing_of(canvas: HTMLCanvasElement) -> Framing {
  framing = window.get_computed_style(canvas).get_property_value("--framing")
  if framing.trim() == "cropped" { :cropped } else { :whole }
}

fn keep_painted(canvas: HTMLCanvasElement) {
  pen = canvas.get_context("2d") else return
  is_reduced = Window.matches_media("(prefers-reduced-motion: reduce)")
  var moving = Motion(game.meal, game.shown_seating, is_reduced)
  canvas.on_contextrestored(_ => @are_prints_wiped = true)
  var prints = fit(canvas)
  var last_frame = await Window.next_frame()
  loop {
    if @are_prints_wiped or scale_of(canvas) != prints.scale { prints = fit(canvas) }
    paint(pen, prints, moving, framing_of(canvas))
    now = await Window.next_frame()
    seconds = (now - last_frame) / 1000.0
    moving.follow(game.meal, game.shown_seating, seconds)
    moving.write_captions(game.written, seconds)
    last_frame = now
  }
}

// Gives the canvas a pixel for each of the screen's, and makes prints to match.
fn fit(canvas: HTMLCanvasElement) -> Prints {
  @are_prints_wiped = false
  prints = Prints(scale_of(canvas))
  canvas.width = prints.backdrop.width
  canvas.height = prints.backdrop.height
  prints
}

fn paint(pen: Pen, prints: Prints, moving: Motion, framing: Framing) {
  pen.reset_transform()
  pen.draw_image(prints.backdrop, 0, 0)
  pen.scale(prints.scale, prints.scale)
  numerals = framing.numerals()
  match game.gap {
    some(gap) => route.paint_plan(pen, game.meal, gap, game.direction)
    none if game.meal.is_over() => finale.paint(pen, game.meal)
    none => route.paint_trail(pen, game.meal, numerals)
  }

  if game.forecast is some(forecast) {
    route.paint_forecast(pen, game.shown_seating, forecast, numerals)
  }

  labels.paint_plate_number(pen, game.plate)
  if framing == :whole {
    labels.paint(pen, game.meal, game.written, game.guesses, moving)
  }

  bill.paint(pen, game.meal, framing)
  diners.paint(pen, prints.portraits, game.meal, game.progress, moving, numerals)
  money.paint(pen, prints.stacks, game.meal, game.progress, moving, numerals)
}
