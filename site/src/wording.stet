// The sentences that the page says about a meal.
import ./rules/captions
import ./rules/coins { Coins, coin_count }
import ./rules/course { Course, Move, Visit }
import ./rules/forecast { Forecast }
import ./rules/meal { Bill, Meal }
import ./rules/menu { CourseBeforeFruit, CourseNumber, Menu }
import ./rules/players { Player, player_of }
import ./rules/prizes { Prize }
import ./rules/seating { Figure, Gap }

pub const no_reversing = "Nobody may reverse the last swap."
pub const no_forecasts_left = "Only three different moves may be forecast in a turn."

pub fn letter(gap: Gap) -> Text { "{Char(u8(gap) + 'a')}" }

pub fn signed(amount: Int) -> Text {
  if amount > 0 { "+{amount}" } else if amount < 0 { "−{-amount}" } else { "0" }
}

// A bird goes by its number until its caption has named it.
pub fn diner(meal: Meal, figure: Figure) -> Text {
  if player_of(figure) is some(player) { return player.title }
  captions.caption(meal, figure).name?.title else "No. {figure + 1}"
}

pub fn pair(meal: Meal, gap: Gap) -> Text {
  (first, second) = meal.seating.pair_at(gap)
  "{diner(meal, first)} and {diner(meal, second)}"
}

fn proposal(meal: Meal, gap: Gap) -> Text {
  mover = meal.mover()
  (first, second) = meal.seating.pair_at(gap)
  if first != mover.figure and second != mover.figure {
    return "{mover.title} swaps {pair(meal, gap)}"
  }

  neighbor = if first == mover.figure { second } else { first }
  "{mover.title} changes places with {diner(meal, neighbor)}"
}

// What's happening now, or what's wanted next.
pub fn headline(meal: Meal, chosen: Gap?) -> Text {
  if meal.is_over() { return verdict(meal) }
  if chosen is some(gap) { return "{proposal(meal, gap)}. Which way round?" }
  if meal.next_step() is some(:award(prize)) { return award(meal, prize) }

  course = meal.current else return "{meal.mover().title}, pick a letter to swap two neighbors."
  match meal.next_step() {
    some(:visit(visit)) => "{deed(meal, visit)}."
    some(:settle) => outcome(course)
    else => "The waiter takes {course.price()}."
  }
}

pub fn deed(meal: Meal, visit: Visit) -> Text {
  name = diner(meal, visit.figure)
  if visit.gift == 0 { return "{name} passes" }
  if visit.gift > 0 { "{name} puts in {visit.gift}" } else { "{name} takes out {-visit.gift}" }
}

pub fn settlement(course: Course) -> Text {
  (payer, shortfall) = (course.payer().title, course.shortfall())
  if shortfall == 0 { return "{payer} owes nothing" }
  if shortfall > 0 { "{payer} covers {shortfall}" } else { "{payer} pockets {-shortfall}" }
}

pub fn outcome(course: Course) -> Text {
  "{menu.title(course.number)} raised {course.collected()} of {course.price()}: {settlement(course)}."
}

pub fn award(meal: Meal, prize: Prize) -> Text {
  "{prize.winner.title} wins {prize.coins} for No. {prize.figure + 1}, the {diner(meal, prize.figure)}."
}

pub fn credit(finder: Player) -> Text { "found by {finder.title}" }

pub fn forecast(foreseen: Forecast) -> Text {
  if foreseen.unguessed is some(figure) {
    return "The forecast stops at No. {figure + 1}, who needs a guess."
  }

  course = foreseen.course
  shortfall = course.shortfall()
  settling = if shortfall == 0 {
    "owe nothing"
  } else if shortfall > 0 {
    "cover {shortfall}"
  } else {
    "pocket {-shortfall}"
  }

  "It would raise {course.collected()} of {course.price()}: {course.payer().title} would {settling}."
}

// What the cloth shows of a forecast, for a screen reader.
pub fn forecast_deeds(meal: Meal, foreseen: Forecast) -> Text {
  "Forecast: " + foreseen.course.visits.map(visit => "{deed(meal, visit)}. ").join("")
}

pub fn forecasts_used(moves: [Move]) -> Text {
  if moves.is_empty() {
    return "A forecast adds up the move you're trying, by your guesses."
  }

  "Forecast so far: {moves.map(move => "{letter(move.gap)} {move.direction.name}").join(", ")}."
}

// As in "Salad, Cheese and Pudding".
fn course_list(courses: [CourseNumber]) -> Text {
  require courses.size >= 2

  titles = courses.map(menu.title)
  "{titles[..titles.size - 1].join(", ")} and {titles[titles.size - 1]}"
}

// What the players would be agreeing to, by calling for coffee in this course.
pub fn call_terms(course: CourseBeforeFruit) -> Text {
  shortened = Menu { called_in: course }
  when = if shortened.served(course) == course {
    "after {menu.title(course)}, so that you have equal turns"
  } else {
    "next"
  }

  struck = shortened.struck_off()
  lost = if struck.is_empty() { "No course" } else { course_list(struck) }
  "Fruit and Coffee come {when}. {lost} will be struck off. This can't be taken back."
}

// It's none if nobody has called.
pub fn call_note(meal: Meal) -> Text? {
  called =
    "{(try meal.caller()).title} called for coffee during {menu.title(try meal.menu.called_in)}."
  struck = meal.menu.struck_off()
  if struck.is_empty() {
    "{called} No course was struck off."
  } else {
    "{called} The waiter struck off {course_list(struck)}."
  }
}

pub fn verdict(meal: Meal) -> Text {
  winner = meal.winner() else return "It's a draw, at {meal.purse(:robin)} each."
  "{winner.title} wins, {meal.purse(winner)} to {meal.purse(winner.opponent())}."
}

pub fn total(shown: Bill) -> Text {
  if shown.is_paid { "paid" } else { "{menu.price(shown.course)} due" }
}

pub fn bill(meal: Meal) -> Text {
  if meal.is_over() { return "The bill is paid." }
  shown = meal.bill()
  "Course {shown.place} of {shown.served_count}: {menu.title(shown.course)}, {total(shown)}."
}

pub fn census(coins: Coins) -> Text {
  "{coin_count} coins: {coins.in_purses()} in purses, {coins.at(:saucer)} in the saucer, "
    + "{coins.at(:till)} with the waiter."
}

pub fn sightings(meal: Meal, figure: Figure) -> Text {
  visits = meal.courses().flat_map(course => course.visits.filter(visit => visit.figure == figure))
  if visits.is_empty() { return "Not yet observed" }
  "Seen: {visits.map(visit => signed(visit.gift)).join(", ")}"
}

// What stands in for a line of a caption until it's inked.
pub fn blank_line(sightings: Int?) -> Text {
  count = sightings else return "Not yet inked."
  "{count} of {captions.sightings_to_ink} sightings."
}

// A player's part in what's going on, for their caption.
pub fn part(meal: Meal, player: Player) -> Text {
  if meal.winner() == player { return "Leaves with the fuller purse." }
  if meal.is_over() { return "Proposes another dinner." }
  if meal.mover() == player { "Sends the saucer round." } else { "Passes it on, then settles up." }
}

const numerals = [
  (1000, "M"), (900, "CM"), (500, "D"), (400, "CD"), (100, "C"), (90, "XC"), (50, "L"), (40, "XL"),
  (10, "X"), (9, "IX"), (5, "V"), (4, "IV"), (1, "I"),
]

pub fn roman(number: Int) -> Text {
  var text = "", left = number
  for (worth, letters) in numerals {
    text += letters.repeat(left / worth)
    left %= worth
  }

  text
}

expect [4, 806, 1994, 3999].map(roman) == ["IV", "DCCCVI", "MCMXCIV", "MMMCMXCIX"]
