// What the waiter pays for right guesses, when a bird is named.
import ./captions { has_inked_line, is_named, sights_each_bird_once }
import ./course { Course }
import ./meal { Flock, Meal }
import ./menu { CourseNumber }
import ./players { Player, WildFigure, wild_count }
import ./species { Species }

pub const first_prize = 2
pub const second_prize = 1

pub type Worth = Int where second_prize <= it <= first_prize
pub data Prize { course: CourseNumber, figure: WildFigure, winner: Player, coins: Worth }

// The prizes that have been won so far, which are paid in order.
pub type Ledger { pub readonly won: List<Prize>, pub readonly paid_count: Size }
  claim @paid_count <= @won.size

pub fn Ledger.new() -> Ledger { Ledger { won: [], paid_count: 0 } }

pub fn Ledger.paid(self) -> [Prize] { @won[..@paid_count] }
pub fn Ledger.next_owed(self) -> Prize? { @won.get(@paid_count) }

pub spec fn Ledger.paid_to(self, player: Player) -> Int {
  @paid().sum(prize => if prize.winner == player { Int(prize.coins) } else { 0 })
}

// Each player has at most one prize for each bird, and it's just what they deserve.
pub spec fn Ledger.is_true_to(self, courses: [Course], flock: Flock) -> Bool {
  opaque
  every figure: WildFigure {
    every player: Player {
      coins_for(@won, figure, player) == deserved(courses, figure, flock[figure], player)
        and count_for(@won, figure, player) <= 1
    }
  }
}

spec fn Prize.is_for(self, figure: Int, player: Player) -> Bool {
  @figure == figure and @winner == player
}

spec fn count_for(prizes: [Prize], figure: WildFigure, player: Player) -> Int {
  prizes.count(prize => prize.is_for(figure, player))
}

spec fn coins_for(prizes: [Prize], figure: WildFigure, player: Player) -> Int {
  prizes.sum(prize => if prize.is_for(figure, player) { Int(prize.coins) } else { 0 })
}

// What a player's guess was worth in the course that named the bird. It's 0 until then.
spec fn deserved(courses: [Course], figure: WildFigure, bird: Species, player: Player) -> Int {
  if courses.is_empty() or not is_named(courses, figure) { return 0 }
  earlier = courses[..courses.size - 1]
  if is_named(earlier, figure) {
    deserved(earlier, figure, bird, player)
  } else {
    worth(courses, figure, bird, player)
  }
}

spec fn worth(courses: [Course], figure: WildFigure, bird: Species, player: Player) -> Int {
  opaque
  since = date(courses, player, figure, bird) else return 0
  if has_inked_line(courses[..since], figure) { return 0 }
  if date(courses, player.opponent(), figure, bird) is some(other) and other < since {
    1
  } else {
    2
  }
}

// The player sent that course with this guess, and has sent none without it since.
spec fn has_held(
  courses: [Course],
  player: Player,
  figure: WildFigure,
  bird: Species,
  since: Int,
) -> Bool {
  0 <= since < courses.size
    and courses[since].sender == player
    and every index in since..courses.size {
      courses[index].sender != player or courses[index].guesses.at(figure) == bird
    }
}

// Whoever has been paid the first prize for this bird.
pub fn Ledger.finder(self, figure: WildFigure) -> Player? {
  claim if result is some(player) {
    any prize in @paid() { prize.is_for(figure, player) and prize.coins == 2 }
  } else {
    every prize in @paid() { prize.figure != figure or prize.coins != 2 }
  }

  @paid().first_where(prize => prize.figure == figure and prize.coins == first_prize)?.winner
}

pub fn Ledger.mark_paid(edit self) {
  require @next_owed() is not none

  @paid_count += 1
}

// Enters the prizes for the birds that were named in the last of these courses.
pub fn Ledger.judge(edit self, courses: [Course], flock: Flock) {
  require not courses.is_empty()
  spec earlier = courses[..courses.size - 1]
  proved require @is_true_to(earlier, flock)
  proved require sights_each_bird_once(earlier) and sights_each_bird_once(courses)
  claim @is_true_to(courses, flock)
  claim @paid_count == old @paid_count and @paid() == old @paid()
  claim never panics

  // Each of the two players wins at most one prize for each of the seven birds.
  claim @won.size <= 14

  // Each course is one sighting of every bird, and a bird is named at its fourth, fifth or sixth.
  // Meal relies on these two bounds to show that the waiter can afford every prize.
  claim @won == old @won or 4 <= courses.size <= 6

  proof at_most_two_for_each_bird(@won, 7)
  for figure in 0..wild_count {
    // This is looser than 14, which the lemma gives again after the loop.
    invariant @won.size <= 14 + 2 * figure
    invariant @paid_count <= @won.size and @won[..@paid_count] == old @paid()
    invariant @won == old @won or 4 <= courses.size <= 6
    invariant every other: WildFigure {
      every player: Player {
        coins_for(@won, other, player)
            == (if other < figure {
              deserved(courses, other, flock[other], player)
            } else {
              deserved(earlier, other, flock[other], player)
            })
          and count_for(@won, other, player) <= 1
      }
    }

    if is_named(courses, figure) and not is_named(courses[..courses.size - 1], figure) {
      @won += prizes_for(courses, figure, flock[figure])
    }
  }

  proof at_most_two_for_each_bird(@won, 7)
}

fn prizes_for(courses: [Course], figure: WildFigure, bird: Species) -> List<Prize> {
  require not courses.is_empty()
  claim result.size <= 2
  claim every other: WildFigure {
    every player: Player {
      coins_for(result, other, player)
          == (if other == figure { worth(courses, figure, bird, player) } else { 0 })
        and count_for(result, other, player) <= (if other == figure { 1 } else { 0 })
    }
  }

  robin = timely_date(courses, :robin, figure, bird)
  jay = timely_date(courses, :jay, figure, bird)
  winner = match (robin, jay) {
    (none, none) => return []
    (some(_), none) => Player.robin
    (none, some(_)) => Player.jay
    (some(robins), some(jays)) => if robins < jays { Player.robin } else { Player.jay }
  }

  first = Prize { course: courses[courses.size - 1].number, figure, winner, coins: first_prize }
  if robin is none or jay is none { return [first] }
  [first, Prize { ..first, winner: winner.opponent(), coins: second_prize }]
}

// It's none for a guess that dates from after one of the bird's lines was inked.
fn timely_date(courses: [Course], player: Player, figure: WildFigure, bird: Species) -> Int? {
  since = try date(courses, player, figure, bird)
  if has_inked_line(courses[..since], figure) { none } else { since }
}

// The first course of the unbroken run of the player's sends that had this guess. It's none unless
// their latest send had it.
fn date(courses: [Course], player: Player, figure: WildFigure, bird: Species) -> Int? {
  claim if result is some(first) { has_held(courses, player, figure, bird, first) }
  claim every other in 0..courses.size {
    if has_held(courses, player, figure, bird, other) { result is some(first) and first <= other }
  }

  var since: Int? = none
  for index, course in courses {
    if course.sender != player { continue }
    since = if course.guesses.at(figure) == bird { since else index } else { none }
  }

  since
}

spec fn count_below(prizes: [Prize], birds: Int) -> Int {
  prizes.count(prize => prize.figure < birds)
}

proof fn at_most_two_for_each_bird(prizes: [Prize], birds: Int) {
  require 0 <= birds <= 7
  require every figure: WildFigure {
    every player: Player { count_for(prizes, figure, player) <= 1 }
  }

  claim count_below(prizes, birds) <= 2 * birds

  if birds > 0 {
    at_most_two_for_each_bird(prizes, birds - 1)
    spec last = WildFigure(birds - 1)
    prove count_below(prizes, birds)
      == count_below(prizes, birds - 1)
        + count_for(prizes, last, :robin)
        + count_for(prizes, last, :jay)
  }
}

pub proof fn a_bird_that_is_only_revealed_earns_nothing(
  meal: Meal,
  figure: WildFigure,
  player: Player,
) {
  require not is_named(meal.paid, figure)
  claim coins_for(meal.prizes.won, figure, player) == 0
}
