// What the waiter pays for right guesses, when a bird is named.
import ./captions { has_inked_line, is_named }
import ./course { Course }
import ./meal { Flock }
import ./menu { CourseNumber }
import ./players { Player, WildFigure, wild_count }
import ./species { Species }

pub const first_prize = 2
pub const second_prize = 1

pub type Worth = Int where second_prize <= it <= first_prize
pub data Prize { course: CourseNumber, figure: WildFigure, winner: Player, coins: Worth }

// The prizes that have been won so far, which are paid in order.
pub type Ledger { pub readonly won: List<Prize>, pub readonly paid_count: Size }
  claim @paid_count <= @won.size

pub fn Ledger.new() -> Ledger { Ledger { won: [], paid_count: 0 } }

pub fn Ledger.paid(self) -> [Prize] { @won[..@paid_count] }
pub fn Ledger.next_owed(self) -> Prize? { @won.get(@paid_count) }

pub spec fn Ledger.paid_to(self, player: Player) -> Int {
  @paid().sum(prize => if prize.winner == player { Int(prize.coins) } else { 0 })
}

// Whoever has been paid the first prize for this bird.
pub fn Ledger.finder(self, figure: WildFigure) -> Player? {
  @paid().first_where(prize => prize.figure == figure and prize.coins == first_prize)?.winner
}

pub fn Ledger.mark_paid(edit self) {
  require @next_owed() is not none

  @paid_count += 1
}

// Enters the prizes for the birds that were named in the last of these courses.
pub fn Ledger.judge(edit self, courses: [Course], flock: Flock) {
  require not courses.is_empty()

  for figure in 0..wild_count {
    if is_named(courses, figure) and not is_named(courses[..courses.size - 1], figure) {
      @won += prizes_for(courses, figure, flock[figure])
    }
  }
}

fn prizes_for(courses: [Course], figure: WildFigure, bird: Species) -> List<Prize> {
  robin = timely_date(courses, :robin, figure, bird)
  jay = timely_date(courses, :jay, figure, bird)
  winner = match (robin, jay) {
    (none, none) => return []
    (some(_), none) => Player.robin
    (none, some(_)) => Player.jay
    (some(robins), some(jays)) => if robins < jays { Player.robin } else { Player.jay }
  }

  first = Prize { course: courses[courses.size - 1].number, figure, winner, coins: first_prize }
  if robin is none or jay is none { return [first] }
  [first, Prize { ..first, winner: winner.opponent(), coins: second_prize }]
}

// It's none for a guess that dates from after one of the bird's lines was inked.
fn timely_date(courses: [Course], player: Player, figure: WildFigure, bird: Species) -> Int? {
  since = try date(courses, player, figure, bird)
  if has_inked_line(courses[..since], figure) { none } else { since }
}

// The first course of the unbroken run of the player's sends that had this guess. It's none unless
// their latest send had it.
fn date(courses: [Course], player: Player, figure: WildFigure, bird: Species) -> Int? {
  var since: Int? = none
  for index, course in courses {
    if course.sender != player { continue }
    since = if course.guesses.at(figure) == bird { since else index } else { none }
  }

  since
}
