// What a trip of the saucer has to look like, for Meal's claims. It's worked out from who sits
// where and what was seen to happen, and shares no helper with the code that makes the trip.
import ./course { Course, Visit }
import ./meal { Flock }
import ./menu
import ./players { Player }
import ./seating { Direction, Figure, Seating }
import ./species { Offer }

// The diner who sits this many stops along from the sender, who is at stop 0 and again at stop 9.
pub spec fn diner_at(seating: Seating, sender: Player, direction: Direction, stop: Int) -> Figure {
  start = seating.seat_of(sender.figure)
  seat = if direction == :clockwise { start + stop } else { start - stop }
  seating.figure_at(seat.floor_mod(9))
}

spec fn is_player(figure: Figure) -> Bool {
  figure == Player.robin.figure or figure == Player.jay.figure
}

// The saucer has gone from neighbor to neighbor, the way that it was sent.
pub spec fn goes_in_order(course: Course, seating: Seating) -> Bool {
  every index, visit in course.visits {
    visit.figure == diner_at(seating, course.sender, course.move.direction, index + 1)
  }
}

// The saucer has stopped eight times, never at its sender, and never twice at one diner.
pub spec fn reaches_the_others_once(course: Course) -> Bool {
  course.visits.size == 8 and every later, visit in course.visits {
    visit.figure != course.sender.figure
      and every earlier in 0..later { course.visits[earlier].figure != visit.figure }
  }
}

// What a diner has put in, less what it has taken out.
pub spec fn given_by(course: Course, figure: Figure) -> Int {
  course.visits.sum(visit => if visit.figure == figure { Int(visit.gift) } else { 0 })
}

// What the course has cost a player. It's negative for an excess that they've pocketed.
pub spec fn covered_by(course: Course, player: Player) -> Int {
  if player == course.sender or not course.is_settled { return 0 }
  menu.price(course.number) - course.visits.sum(visit => Int(visit.gift))
}

// The player has passed, and each bird has done what its habit gives for the facts at its seat.
pub spec fn keeps_habits(course: Course, seating: Seating, flock: Flock) -> Bool {
  every index, visit in course.visits {
    is_true_to_habit(
      visit,
      course.visits[..index],
      seating,
      flock,
      course.sender,
      course.move.direction,
    )
  }
}

spec fn is_true_to_habit(
  visit: Visit,
  earlier: [Visit],
  seating: Seating,
  flock: Flock,
  sender: Player,
  direction: Direction,
) -> Bool {
  stop = earlier.size + 1
  saucer = Size.of(earlier.sum(seen => Int(seen.gift))) else return false
  offer = Offer {
    last: earlier.last()?.gift else 0,
    saucer,
    stop,
    direction,
    is_beside_player: is_player(diner_at(seating, sender, direction, stop - 1))
      or is_player(diner_at(seating, sender, direction, stop + 1)),
  }

  if visit.offer != offer { return false }
  if is_player(visit.figure) { return visit.gift == 0 and visit.side is none }
  bird = flock[visit.figure]
  visit.gift == bird.gift(offer) and visit.side == bird.side_shown(offer)
}
