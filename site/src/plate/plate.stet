// The canvas, and the loop that keeps it painted.
import browser
import ./backdrop
import ./brush
import ./layout { Point }
import ./plumage { Plumage }
import ./portrait
import ../game

pub view Plate() {
  <canvas
    role="img"
    aria-label="A natural history plate of nine birds round a table"
    on.mount={await keep_painted(element)}
  ></canvas>
}

// The slow paintings, which are made once for each size of canvas.
data Prints { scale: F64, backdrop: HTMLCanvasElement, portraits: List<HTMLCanvasElement> }

fn Prints.new(scale: F64) -> Prints {
  size = Point(layout.width, layout.height)
  Prints {
    scale,
    backdrop: brush.painted(size, scale, pen => backdrop.paint(pen)),
    portraits: Plumage.all.map(
      look => brush.painted(portrait.size, scale * 2.0, pen => portrait.paint(pen, look))
    ),
  }
}

// How many of the screen's pixels there are to a unit of the plate.
fn scale_of(canvas: HTMLCanvasElement) -> F64 {
  (F64(canvas.client_width) * window.device_pixel_ratio / layout.width).clamp(0.25, 2.5)
}

fn keep_painted(canvas: HTMLCanvasElement) {
  pen = canvas.get_context("2d") else return
  loop {
    prints = Prints(scale_of(canvas))
    canvas.width = prints.backdrop.width
    canvas.height = prints.backdrop.height
    while scale_of(canvas) == prints.scale {
      paint(pen, prints)
      _ = await Window.next_frame()
    }
  }
}

fn paint(pen: brush.Pen, prints: Prints) {
  pen.reset_transform()
  pen.draw_image(prints.backdrop, 0, 0)
  pen.scale(prints.scale, prints.scale)
  for figure, look in plumage.deal(game.plate) {
    seat = game.shown_seating.seat_of(figure)
    brush.placed(pen, layout.perch(seat), () => {
      pen.scale(layout.facing(seat), 1)
      pen.draw_image(
        prints.portraits[Int(look)],
        -portrait.feet.x,
        -portrait.feet.y,
        portrait.size.x,
        portrait.size.y,
      )
    })
  }
}
