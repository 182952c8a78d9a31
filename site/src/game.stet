// The page's state: the meal, and the move that's being chosen.
import widgets/toasts
import ./keeping/keeping
import ./plate/flight { Flight }
import ./rules/captions
import ./rules/course { Move }
import ./rules/deal
import ./rules/known { Known }
import ./rules/pencil { unused_pencil }
import ./rules/players { Player, WildFigure, wild_count }
import ./rules/record { PlateNumber, Record, random_plate }
import ./rules/seating { Direction, Gap, seat_after }
import ./rules/species { Species }
import ./wording

pub var plate: PlateNumber = keeping.record.plate
pub var meal = keeping.record.replay()
pub var pencil = keeping.record.pencil
live record = Record.of(@plate, @meal, @pencil)

// Whatever has just happened, a reload would bring back these moves, guesses and birds.
tested claim @record == Record { ..keeping.record, stamp: none }
tested claim @meal.flock == deal.flock(@plate)

pub var gap: Gap? = none
pub var direction = Direction.clockwise

live tried = @gap.map(gap => Move { gap, direction: @direction })
pub live forecast = if @tried is some(move) { @pencil.forecast(@known, move) } else { none }

// How much of the meal's next step has been shown, from 0 to 1. The step is taken at 1.
pub var progress = 0.0

pub live is_traveling = not @meal.is_at_rest()
pub live is_choosing = @meal.is_choosing()
pub live written = List.filled_by(wild_count, figure => captions.caption(@meal, figure))
pub live known = Known.of(@meal)
pub live guesses = @pencil.guesses(@known)

// The figures beside the plate keep up with the coins on it, without waiting for a step to end.
pub live shown_coins = match @meal.next_transfer() {
  some(transfer) => Flight(transfer, @progress).as_landed(@meal.coins)
  none => @meal.coins
}

// A chosen swap is shown at once, though it isn't made until the saucer is sent.
pub live shown_seating = if @gap is some(gap) { @meal.seating.swapped(gap) } else { @meal.seating }

task begin_keeping { await keeping.begin(@record) }

fn save() { keeping.save(@record) }

// Whoever moves second has seen one more course, so the players take turns to open.
pub fn start_new_meal() {
  last_plate = @plate
  while @plate == last_plate { @plate = random_plate() }
  @gap = none
  @progress = 0.0
  @meal = Record { plate: @plate, opener: @meal.opener.opponent() }.replay()
  @pencil = unused_pencil
  save()
}

pub fn choose_gap(chosen: Gap) {
  if not @is_choosing { return }
  if @meal.seating.can_swap(chosen) { @gap = chosen } else { toasts.show(wording.no_reversing) }
}

// Tries the next swap that's allowed. The first to be tried is one beside the mover.
pub fn step_gap(way: Direction) {
  seat = @meal.seating.seat_of(@meal.mover().figure)
  next = if @gap is none and way == :clockwise { seat } else { seat_after(@gap else seat, 1, way) }
  choose_gap(if @meal.seating.can_swap(next) { next } else { seat_after(next, 1, way) })
}

pub fn choose_direction(chosen: Direction) {
  if @is_choosing { @direction = chosen }
}

pub fn guess(figure: WildFigure, bird: Species?) {
  if @pencil.guess(@known, figure, bird) { save() }
}

pub fn ask_forecast() {
  move = @tried else return
  if @pencil.ask(@known, move) { save() } else { toasts.show(wording.no_forecasts_left) }
}

pub fn call_for_coffee() {
  if @meal.call_for_coffee() { save() }
}

pub fn send() {
  move = @tried else return
  @gap = none
  if @pencil.send(edit @meal, move) { save() }
}

pub fn skip_ahead() {
  @meal.finish_course()
  @progress = 0.0
}

pub fn step_seconds() -> F64 {
  match @meal.next_step() {
    some(:settle | :award(_)) => 2.2
    some(:pay_waiter) => 1.4
    else => 0.95
  }
}

// This counts frames and not the clock, so the saucer waits while nobody is looking.
task pass_saucer {
  run while @is_traveling

  var last_frame = await Window.next_frame()
  loop {
    now = await Window.next_frame()
    @progress += min(now - last_frame, 250.0) / 1000.0 / step_seconds()
    last_frame = now
    if @progress >= 1.0 {
      @meal.advance()
      @progress = 0.0
    }
  }
}
