// One whole game. A turn begins with `send`, and `advance` then plays it out a beak at a time, so
// the rules hold at every moment that the page shows, and not only between turns.
//
// A turn has up to three parts: the move is chosen, its course is `current` until the waiter has
// been paid, and then he pays any prizes.
import ./captions
import ./coins { Coins, Transfer }
import ./course { Course, Move, Visit, stop_count }
import ./guesses { Guesses, no_guesses }
import ./menu { CourseBeforeFruit, CourseNumber, Menu }
import ./players { Player, wild_count }
import ./prizes { Ledger, Prize }
import ./seating { Figure, Seating, steps_between }
import ./species { Species, most_given }
import ./trip

// The species of each wild bird, by its figure.
pub type Flock = [Species; wild_count]

// The saucer visits eight diners, the payer settles up, and the waiter takes the price. He then
// pays any prizes.
pub type Step = visit(Visit) | settle | pay_waiter | award(Prize)

// `place` counts from 1, among the `served_count` courses that are served.
pub data Bill { course: CourseNumber, place: Int, served_count: Int, is_paid: Bool }

pub type Meal {
  pub readonly flock: Flock,
  pub readonly opener: Player,
  pub readonly seating: Seating,
  pub readonly coins: Coins,
  pub readonly menu: Menu = Menu {},
  pub readonly paid: List<Course> = [],
  pub readonly current: Course? = none,
  pub readonly prizes: Ledger = Ledger(),
}
  // Only the courses that are on the menu are paid for, in its order.
  claim every turn, course in @paid {
    turn < @menu.turn_count() and course.number == @menu.served(turn)
  }
  claim if @menu.called_in is some(course) { course <= @paid.size }
  // The players take turns, until coffee has been paid for.
  claim @paid.size <= @menu.turn_count()
  claim @paid.count(course => course.sender == @opener) == (@paid.size + 1) / 2
  claim @paid.count(course => course.sender != @opener) == @paid.size / 2
  claim if @current is some(course) {
    @paid.size < @menu.turn_count()
      and course.number == @menu.served(@paid.size)
      and course.sender == @mover()
      and course.visits.size <= stop_count
      and (if course.is_settled { course.visits.size == stop_count })
  }
  // The saucer goes round in order, and each bird keeps to its habit.
  claim if @current is some(course) { trip.goes_in_order(course, @seating) }
  claim if @current is some(course) { trip.keeps_habits(course, @seating, @flock) }
  claim every course in @paid { trip.reaches_the_others_once(course) }
  claim captions.sights_each_bird_once(@paid)
  // The prizes are just those that are deserved. Two players and seven birds make at most 14.
  claim @prizes.is_true_to(@paid, @flock) and @prizes.won.size <= 14
  // All are paid before the next move or the verdict. They're owed only after a course that names a
  // bird, which is the fourth, fifth or sixth. `Ledger.judge` proves both bounds.
  claim if @prizes.next_owed() is not none { @current is none and 4 <= @paid.size <= 6 }
  // The saucer holds just what was seen to go in, and the till the prices less the prizes.
  claim @coins.at(:saucer) == @due_in_saucer()
  claim @coins.at(:till)
    == @paid.sum(course => course.price()) - @prizes.paid_to(:robin) - @prizes.paid_to(:jay)
  // Each purse holds what it began with, less what its owner was seen to pay, plus any prizes.
  claim every figure in 0..wild_count { @coins.at(:purse(figure)) == 60 - @given_by(figure) }
  claim every player: Player {
    @purse(player) == 80 - @covered_by(player) + @prizes.paid_to(player)
  }
  // No purse runs dry, so no bird has to break its habit, and no shortfall goes uncovered.
  claim every figure in 0..wild_count {
    @coins.at(:purse(figure)) >= most_given * @visits_left(figure)
  }
  claim every player: Player {
    @purse(player) >= @menu.most_still_owed(@courses_covered(player))
  }

spec fn Meal.due_in_saucer(self) -> Int {
  course = @current else return 0
  if course.is_settled { course.price() } else { course.collected() }
}

spec fn Meal.given_by(self, figure: Figure) -> Int {
  earlier = @paid.sum(course => trip.given_by(course, figure))
  if @current is some(course) { earlier + trip.given_by(course, figure) } else { earlier }
}

spec fn Meal.covered_by(self, player: Player) -> Int {
  earlier = @paid.sum(course => trip.covered_by(course, player))
  if @current is some(course) { earlier + trip.covered_by(course, player) } else { earlier }
}

spec fn Meal.visits_left(self, figure: Figure) -> Int {
  unpaid = @menu.turn_count() - @paid.size
  course = @current else return unpaid
  start = @seating.seat_of(course.sender.figure)
  stop = steps_between(start, @seating.seat_of(figure), course.move.direction)
  if stop <= course.visits.size { unpaid - 1 } else { unpaid }
}

spec fn Meal.courses_covered(self, player: Player) -> Int {
  settled = if @current?.is_settled == true { @paid.size + 1 } else { @paid.size }
  if player == @opener { settled / 2 } else { (settled + 1) / 2 }
}

spec fn Meal.steps_left(self) -> Int {
  course = @current else return 0
  if course.is_settled { 1 } else { 8 - course.visits.size + 2 }
}

pub fn Meal.new(flock: Flock, opener: Player) -> Meal {
  claim result.flock == flock and result.mover() == opener
  claim result.paid.is_empty() and result.current is none and result.seating.last_swap is none
  claim result.purse(:robin) == result.purse(:jay)
  claim result.menu.called_in is none

  Meal { flock, opener, seating: Seating(), coins: Coins() }
}

pub fn Meal.purse(self, player: Player) -> Int { @coins.at(:purse(player.figure)) }

// The turn that's being played, counted from 0. It's the number of courses that have been paid for,
// except while prizes are owed: that turn's course is in `paid` by then, but the turn isn't over.
pub fn Meal.turn(self) -> Int {
  if @prizes.next_owed() is none { @paid.size } else { @paid.size - 1 }
}

// In a short meal Coffee can win prizes, and they count toward the verdict.
pub fn Meal.is_over(self) -> Bool { @turn() == @menu.turn_count() }

// No coin is waiting to move, so either a move is being chosen or the meal is over.
pub fn Meal.is_at_rest(self) -> Bool { @current is none and @prizes.next_owed() is none }
pub fn Meal.is_choosing(self) -> Bool { @is_at_rest() and not @is_over() }

fn Meal.mover_in(self, turn: Int) -> Player {
  if turn % 2 == 0 { @opener } else { @opener.opponent() }
}

pub fn Meal.mover(self) -> Player { @mover_in(@turn()) }
pub fn Meal.caller(self) -> Player? { @mover_in(try @menu.called_in) }

// A course stays on the bill until its prizes have landed, and Coffee stays for good.
pub fn Meal.bill(self) -> Bill {
  served_count = @menu.turn_count()
  turn = min(@turn(), served_count - 1)
  Bill { course: @menu.served(turn), place: turn + 1, served_count, is_paid: turn < @paid.size }
}

// Every course that has begun, including the one that's under way.
pub fn Meal.courses(self) -> List<Course> {
  if @current is some(course) { @paid + [course] } else { @paid }
}

pub spec fn Meal.moves(self) -> [Move] {
  earlier = @paid.map(course => course.move)
  if @current is some(course) { earlier + [course.move] } else { earlier }
}

// It's none until coffee and its prizes have been paid, and after a draw.
pub fn Meal.winner(self) -> Player? {
  claim every player: Player {
    (result == player) == (@is_over() and @purse(player) > @purse(player.opponent()))
  }

  if not @is_over() or @purse(:robin) == @purse(:jay) { return none }
  if @purse(:robin) > @purse(:jay) { Player.robin } else { Player.jay }
}

pub fn Meal.can_call(self) -> Bool {
  @is_choosing() and @menu.called_in is none and CourseBeforeFruit.of(@turn()) is not none
}

// Returns false if coffee can't be called for just now.
pub fn Meal.call_for_coffee(edit self) -> Bool {
  claim result == old (@is_at_rest() and @paid.size < 10 and @caller() is none)
  claim if result {
    @menu.called_in == @paid.size and @caller() == old @mover()
  } else {
    identical(self, old self)
  }

  // Calling isn't a move.
  claim identical(self, Meal { ..old self, menu: @menu })
  claim @mover() == old @mover() and @is_over() == old @is_over()
  claim never panics

  if not @can_call() { return false }
  @menu = Menu { called_in: @turn() }
  true
}

// Swaps two neighbors and starts the saucer on its way. Returns false if the move isn't allowed.
pub fn Meal.send(edit self, move: Move, guesses: Guesses = no_guesses) -> Bool {
  claim result == old (not @is_over() and @is_at_rest() and @seating.last_swap != move.gap)
  claim if result {
    @seating == (old @seating).swapped(move.gap)
      and @current is some(course)
      and course.move == move
      and course.guesses == guesses
      and course.visits.is_empty()
  }

  claim if not result { identical(self, old self) }
  claim @flock == old @flock and @coins == old @coins and @paid == old @paid
  claim @opener == old @opener and @prizes == old @prizes and @menu == old @menu
  claim never panics

  if not @is_choosing() or not @seating.can_swap(move.gap) { return false }
  course = Course { number: @menu.served(@turn()), sender: @mover(), move, guesses }
  @seating = @seating.swapped(move.gap)
  @current = course
  true
}

// It's none while the table waits for a move.
pub fn Meal.next_step(self) -> Step? {
  // A course has eight visits, and is then settled once, before the waiter is paid. Prizes follow.
  claim match result {
    some(:visit(_)) => @steps_left() > 2
    some(:settle) => @steps_left() == 2
    some(:pay_waiter) => @steps_left() == 1
    some(:award(prize)) => @steps_left() == 0 and @prizes.next_owed() == prize
    none => @steps_left() == 0 and @is_at_rest()
  }

  if @prizes.next_owed() is some(prize) { return :award(prize) }
  course = try @current
  if course.visits.size < stop_count { return :visit(@next_visit(course)) }
  if course.is_settled { Step.pay_waiter } else { Step.settle }
}

fn Meal.next_visit(self, course: Course) -> Visit {
  (figure, offer) = course.next_stop(@seating)
  Visit(figure, offer, @flock.get(figure))
}

// The coins that the next step moves.
pub fn Meal.next_transfer(self) -> Transfer? {
  claim if result is some(transfer) {
    transfer.from != transfer.to and transfer.count <= @coins.at(transfer.from)
  }

  // The waiter can afford any prize. He has at least 11 from each of four courses by then, and pays
  // at most 2 for each of 14 prizes.
  prove @paid.sum(course => course.price()) >= 11 * @paid.size
  prove @prizes.paid_to(:robin) + @prizes.paid_to(:jay) <= 2 * @prizes.paid_count

  // Until a course is settled, its payer has at least its price.
  prove if @current is some(course) and not course.is_settled {
    @courses_covered(course.payer()) == @paid.size / 2
      and @menu.most_still_owed(@paid.size / 2) >= course.price()
  }

  match (try @next_step(), @current) {
    (:visit(visit), _) => into_saucer(visit.figure, visit.gift)
    (:settle, some(course)) => into_saucer(course.payer().figure, course.shortfall())
    (:pay_waiter, some(course)) => Transfer { from: :saucer, to: :till, count: course.price() }
    (:award(prize), _) => Transfer {
      from: :till,
      to: :purse(prize.winner.figure),
      count: prize.coins,
    }
    (_, none) => none
  }
}

fn into_saucer(figure: Figure, amount: Int) -> Transfer {
  if amount < 0 {
    return Transfer { from: :saucer, to: :purse(figure), count: -amount }
  }

  Transfer { from: :purse(figure), to: :saucer, count: amount }
}

spec fn Meal.is_step_after(self, before: Meal) -> Bool {
  if before.next_step() is some(:award(_)) {
    return @paid == before.paid
      and @current is none
      and @prizes.won == before.prizes.won
      and @prizes.paid_count == before.prizes.paid_count + 1
  }

  was = before.current else return identical(self, before)
  now = @current else return before.next_step() == :pay_waiter and @paid == before.paid + [was]
  @paid == before.paid
    and now.move == was.move
    and now.guesses == was.guesses
    and match before.next_step() {
      some(:visit(visit)) => now.visits == was.visits + [visit] and not now.is_settled
      some(:settle) => now.visits == was.visits and now.is_settled
      else => false
    }
}

// Takes the next step, if there is one.
pub fn Meal.advance(edit self) {
  claim @flock == old @flock and @seating == old @seating and @opener == old @opener
  claim @menu == old @menu
  claim never panics
  claim terminates

  // The step that was announced is the one that's recorded, and nothing earlier is rewritten.
  claim @is_step_after(old self)

  // A bird's purse changes only at its own visit, and by just its gift.
  claim every figure in 0..wild_count {
    spec given = if old @next_step() is some(:visit(visit)) and visit.figure == figure {
      visit.gift
    } else {
      0
    }

    @coins.at(:purse(figure)) == (old @coins).at(:purse(figure)) - given
  }

  // A player's purse changes only in settling a course that their opponent sent round, or by a
  // prize.
  claim every player: Player {
    spec is_settling = old @next_step() == :settle and player != old @mover()
    spec gain = if is_settling {
      old @coins.at(:saucer) - menu.price(@menu.served(old @paid.size))
    } else {
      0
    }

    spec won = if old @next_step() is some(:award(prize)) and prize.winner == player {
      prize.coins
    } else {
      0
    }

    @purse(player) == (old self).purse(player) + gain + won
  }

  // Settling takes this course's price off the most that its payer can still owe.
  spec round = @paid.size / 2
  prove if @current is some(course) {
    @menu.most_still_owed(round) == course.price() + @menu.most_still_owed(round + 1)
  }

  prove if @current is some(course) {
    course.is_settled or @courses_covered(course.payer()) == round
  }

  step = @next_step() else return
  @coins.move(@next_transfer() else return)
  match (step, @current) {
    (:visit(visit), some(course)) => @current = Course { ..course, visits: course.visits + [visit] }
    (:settle, some(course)) => @current = Course { ..course, is_settled: true }
    (:pay_waiter, some(course)) => {
      proof captions.a_trip_sights_each_bird(@paid, course, @seating, @flock)
      @paid.push(course)
      @current = none
      @prizes.judge(@paid, @flock)
    }
    (:award(_), _) => @prizes.mark_paid()
    (_, none) => panic("only a prize is paid between courses")
  }
}

spec fn Meal.has_completed(self, begun: Course, earlier: [Course]) -> Bool {
  course = @paid.last() else return false
  @paid == earlier + [course]
    and course.sender == begun.sender
    and course.number == begun.number
    and course.move == begun.move
    and course.guesses == begun.guesses
    and course.is_settled
    and trip.goes_in_order(course, @seating)
    and trip.keeps_habits(course, @seating, @flock)
}

pub fn Meal.finish_course(edit self) {
  claim @is_at_rest() and @flock == old @flock and @seating == old @seating
  claim @opener == old @opener and @moves() == old @moves() and @menu == old @menu
  claim terminates

  // A course that's skipped, or replayed, keeps the same rules as one that's watched.
  claim if old @current is some(begun) {
    @has_completed(begun, old @paid)
  } else {
    @paid == old @paid and (if old @is_at_rest() { identical(self, old self) })
  }

  while not @is_at_rest() {
    invariant @moves() == old @moves()
    invariant if old @current is some(begun) {
      if @current is some(now) {
        @paid == old @paid
          and now.sender == begun.sender
          and now.move == begun.move
          and now.guesses == begun.guesses
      } else {
        @has_completed(begun, old @paid)
      }
    } else {
      @current is none
        and @paid == old @paid
        and (if old @is_at_rest() { identical(self, old self) })
    }

    decreases (@steps_left(), @prizes.won.size - @prizes.paid_count)

    @advance()
  }
}

pub proof fn turns_are_equal(meal: Meal) {
  require meal.is_over()

  spec robins = meal.paid.count(course => course.sender == :robin)
  claim robins == meal.paid.count(course => course.sender == :jay)
  claim if meal.caller() is none { robins == 6 }
}

pub proof fn nobody_pays_for_a_course_that_was_struck_off(meal: Meal) {
  claim every course in meal.courses() { not meal.menu.struck_off().has(course.number) }
}

pub proof fn with_no_call_the_whole_menu_is_served(meal: Meal) {
  require meal.caller() is none
  claim every turn, course in meal.courses() { course.number == turn }
  claim meal.is_over() == (meal.paid.size == 12)
}

// No coin is left to move once there's a verdict, so nothing can overturn it.
pub proof fn the_verdict_comes_last(meal: Meal) {
  spec is_coffee_paid = meal.paid.last() is some(course) and menu.title(course.number) == "Coffee"
  claim meal.is_over() == (is_coffee_paid and meal.next_step() is none)
}
