// The page's state: the meal, and the move that's being chosen.
import browser
import storage
import widgets/toasts
import ./backups
import ./plate/flight { Flight }
import ./rules/backup
import ./rules/captions
import ./rules/course { Move }
import ./rules/deal
import ./rules/known { Known }
import ./rules/pencil { unused_pencil }
import ./rules/players { Player, WildFigure, wild_count }
import ./rules/record { PlateNumber, Record, plate_count }
import ./rules/seating { Direction, Gap, seat_after }
import ./rules/species { Species }
import ./wording

// Each tab has a meal of its own, which outlasts a reload or a visit to another page.
live saved = storage.slot("meal", Record { plate: 1, opener: :robin }, area: :tab)

// What the tab's storage had on arrival, which may be older than its backup.
var own = @saved.found else Record { plate: random_plate(), opener: :robin }
var latest = backup.latest(@own, backups.read(@own.stamp))
var opening = @latest else @own

// The tab has a later meal than this one, which is then neither shown nor saved.
pub var is_behind = @latest is none

pub var plate: PlateNumber = @opening.plate
pub var meal = @opening.replay()
pub var pencil = @opening.pencil
var stamp = @opening.stamp
live record = Record { ..Record.of(@plate, @meal, @pencil), stamp: @stamp }

// Whatever has just happened, a reload would bring back these moves, guesses and birds.
tested claim if @saved.found is some(found) { found == @record }
tested claim @meal.flock == deal.flock(@plate)

pub var gap: Gap? = none
pub var direction = Direction.clockwise

live tried = @gap.map(gap => Move { gap, direction: @direction })
pub live forecast = if @tried is some(move) { @pencil.forecast(@known, move) } else { none }

// How much of the meal's next step has been shown, from 0 to 1. The step is taken at 1.
pub var progress = 0.0

pub live is_traveling = not @meal.is_at_rest()
pub live is_choosing = not @is_traveling and not @meal.is_over()
pub live written = List.filled_by(wild_count, figure => captions.caption(@meal, figure))
pub live known = Known.of(@meal)
pub live guesses = @pencil.guesses(@known)

// The figures beside the plate keep up with the coins on it, without waiting for a step to end.
pub live shown_coins = match @meal.next_transfer() {
  some(transfer) => Flight(transfer, @progress).as_landed(@meal.coins)
  none => @meal.coins
}

// A chosen swap is shown at once, though it isn't made until the saucer is sent.
pub live shown_seating = if @gap is some(gap) { @meal.seating.swapped(gap) } else { @meal.seating }

fn random_plate() -> PlateNumber { 1 + Random.below(plate_count) }

fn save() {
  stamp_now = backups.stamp_after(@stamp)
  @stamp = stamp_now
  @saved.set(@record)
  backups.write(stamp_now, @record)
}

// A plate that has just been dealt has to outlast a reload too, before any move is made.
task save_on_arrival {
  backups.sweep()
  if not @is_behind { save() }

  // What looked like a duplicate of a tab is that tab itself, if the page before has crashed.
  if @own.stamp is some(first)
      and @opening.stamp is none
      and await backups.release_if_crashed(first) {
    @stamp = first
    @saved.set(@record)
    resume()
  }
}

task hold_tab_lock {
  restart on @stamp?.tab

  if @stamp?.tab is some(tab) { await backups.hold_lock(tab) }
}

task follow_visits {
  backups.retire_earlier_visits()

  // The next page may start before this one hears pagehide, and some browsers have only that.
  window.on_beforeunload(_ => backups.release(@stamp))
  window.on_pagehide(_ => backups.release(@stamp))
  loop {
    shown = await window.next_pageshow()
    if shown.persisted { resume() }
  }
}

// Plays on from what this page has, unless the tab has saved something later.
fn resume() {
  if backups.has_later(@stamp) { @is_behind = true }
  if @is_behind { window.location.reload() } else { save() }
}

// Whoever moves second has seen one more course, so the players take turns to open.
pub fn start_new_meal() {
  last_plate = @plate
  while @plate == last_plate { @plate = random_plate() }
  @gap = none
  @progress = 0.0
  @meal = Record { plate: @plate, opener: @meal.opener.opponent() }.replay()
  @pencil = unused_pencil
  @is_behind = false
  save()
}

pub fn choose_gap(chosen: Gap) {
  if not @is_choosing { return }
  if @meal.seating.can_swap(chosen) { @gap = chosen } else { toasts.show(wording.no_reversing) }
}

// Tries the next swap that's allowed. The first to be tried is one beside the mover.
pub fn step_gap(way: Direction) {
  seat = @meal.seating.seat_of(@meal.mover().figure)
  next = if @gap is none and way == :clockwise { seat } else { seat_after(@gap else seat, 1, way) }
  choose_gap(if @meal.seating.can_swap(next) { next } else { seat_after(next, 1, way) })
}

pub fn choose_direction(chosen: Direction) {
  if @is_choosing { @direction = chosen }
}

pub fn guess(figure: WildFigure, bird: Species?) {
  if @pencil.guess(@known, figure, bird) { save() }
}

pub fn ask_forecast() {
  move = @tried else return
  if @pencil.ask(@known, move) { save() } else { toasts.show(wording.no_forecasts_left) }
}

pub fn call_for_coffee() {
  if @meal.call_for_coffee() { save() }
}

pub fn send() {
  move = @tried else return
  @gap = none
  if @pencil.send(edit @meal, move) { save() }
}

pub fn skip_ahead() {
  @meal.finish_course()
  @progress = 0.0
}

pub fn step_seconds() -> F64 {
  match @meal.next_step() {
    some(:settle | :award(_)) => 2.2
    some(:pay_waiter) => 1.4
    else => 0.95
  }
}

// This counts frames and not the clock, so the saucer waits while nobody is looking.
task pass_saucer {
  run while @is_traveling

  var last_frame = await Window.next_frame()
  loop {
    now = await Window.next_frame()
    @progress += min(now - last_frame, 250.0) / 1000.0 / step_seconds()
    last_frame = now
    if @progress >= 1.0 {
      @meal.advance()
      @progress = 0.0
    }
  }
}
