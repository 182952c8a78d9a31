// What the guide has written about each bird. It's the only way that the page learns a species.
import ./course { Course, Move }
import ./meal { Flock, Meal }
import ./players { Player, WildFigure, wild_count }
import ./seating { Seating, steps_between }
import ./species { Side, Species }
import ./trip

pub const sightings_to_ink = 3
const varied_sightings_to_name = 4
const sightings_to_name = 6

// These two are the rule for inking, until everything is revealed after coffee. Each side of a
// habit has its own line, and a bird is named sooner if it has shown both sides.
fn earns_line(sightings: Int) -> Bool { sightings >= sightings_to_ink }

fn earns_name(cued: Int, otherwise: Int) -> Bool {
  is_varied = cued > 0 and otherwise > 0
  cued + otherwise >= (if is_varied { varied_sightings_to_name } else { sightings_to_name })
}

pub data Name { title: Text, latin: Text }

// `sightings` is none until the bird has a line or its name in ink. Before that, the line that a
// sighting counts toward would give its species away.
pub data Line { sightings: Int?, text: Text? }

pub data Caption { name: Name?, lines: [Line; 2], finder: Player? = none }

const unlabeled = Caption { name: none, lines: [Line { sightings: none, text: none }; 2] }

// The species of each bird whose name has been inked.
pub type Names = [Species?; wild_count]

pub fn caption(meal: Meal, figure: WildFigure) -> Caption {
  // Every bird begins wholly unlabeled.
  claim if meal.paid.is_empty() and meal.current is none {
    result.name is none and result.lines.all(line => line.text is none)
  }

  // Each side of the habit is told, and told truly, just when it has been seen three times.
  claim every side: Side {
    spec text = result.lines[Int(side)].text
    if meal.is_over() or sightings_with_current(meal, figure, side) >= 3 {
      text is some(told) and told == meal.flock[figure].describe(side)
    } else {
      text is none
    }
  }

  // From the bird's first ink on, each line has its own count of sightings.
  spec has_ink = result.name is not none or result.lines.any(line => line.text is not none)
  claim every side: Side {
    spec count = result.lines[Int(side)].sightings
    if has_ink { count == sightings_with_current(meal, figure, side) } else { count is none }
  }

  // It's given its true name at its fourth sighting if it has shown both sides, or else its sixth.
  spec cued = sightings_with_current(meal, figure, :cued)
  spec otherwise = sightings_with_current(meal, figure, :otherwise)
  claim (result.name is not none)
    == (meal.is_over()
      or cued + otherwise >= 6
      or (cued + otherwise >= 4 and cued > 0 and otherwise > 0))
  claim if result.name is some(name) {
    name.title == meal.flock[figure].title and name.latin == meal.flock[figure].latin
  }

  claim if result.name is not none { result.finder == meal.prizes.finder(figure) }

  on_cue = sightings_with_current(meal, figure, :cued)
  off_cue = sightings_with_current(meal, figure, :otherwise)
  has_name = meal.is_over() or earns_name(on_cue, off_cue)
  if not (has_name or earns_line(on_cue) or earns_line(off_cue)) { return unlabeled }

  lines = [line_about(meal, figure, :cued, on_cue), line_about(meal, figure, :otherwise, off_cue)]
  if not has_name { return Caption { name: none, lines } }

  bird = meal.flock[figure]
  Caption {
    name: Name { title: bird.title, latin: bird.latin },
    lines,
    finder: meal.prizes.finder(figure),
  }
}

fn line_about(meal: Meal, figure: WildFigure, side: Side, sightings: Int) -> Line {
  if not meal.is_over() and not earns_line(sightings) { return Line { sightings, text: none } }
  Line { sightings, text: meal.flock[figure].describe(side) }
}

pub fn names(meal: Meal) -> Names {
  claim every figure: WildFigure {
    result[figure] == (if caption(meal, figure).name is none { none } else { meal.flock[figure] })
  }

  var inked: Names = [none; wild_count]
  for figure in 0..wild_count {
    if caption(meal, figure).name is not none { inked[figure] = meal.flock[figure] }
  }

  inked
}

// These two say what a bird's caption had by the end of these courses.
pub fn is_named(courses: [Course], figure: WildFigure) -> Bool {
  earns_name(sightings_in(courses, figure, :cued), sightings_in(courses, figure, :otherwise))
}

pub fn has_inked_line(courses: [Course], figure: WildFigure) -> Bool {
  earns_line(sightings_in(courses, figure, :cued))
    or earns_line(sightings_in(courses, figure, :otherwise))
}

// This counts the course that's under way, as well as those that have been paid for.
fn sightings_with_current(meal: Meal, figure: WildFigure, side: Side) -> Int {
  earlier = sightings_in(meal.paid, figure, side)
  if meal.current is some(course) and shows(course, figure, side) { earlier + 1 } else { earlier }
}

fn sightings_in(courses: [Course], figure: WildFigure, side: Side) -> Int {
  courses.count(course => shows(course, figure, side))
}

fn shows(course: Course, figure: WildFigure, side: Side) -> Bool {
  course.visits.any(visit => visit.figure == figure and visit.side == side)
}

// The rest of this file is for the proofs alone.

pub spec fn sights_each_bird_once(courses: [Course]) -> Bool {
  every figure: WildFigure {
    sightings_in(courses, figure, :cued) + sightings_in(courses, figure, :otherwise) == courses.size
  }
}

pub proof fn a_trip_sights_each_bird(
  earlier: [Course],
  course: Course,
  seating: Seating,
  flock: Flock,
) {
  require earlier.size < 12 and sights_each_bird_once(earlier) and course.visits.size == 8
  require trip.goes_in_order(course, seating) and trip.keeps_habits(course, seating, flock)
  claim sights_each_bird_once(earlier + [course])

  prove every figure: WildFigure {
    shows(course, figure, :cued) != shows(course, figure, :otherwise)
  } by {
    one_side_shows(course, seating, flock, figure)
  }
}

proof fn one_side_shows(course: Course, seating: Seating, flock: Flock, figure: WildFigure) {
  require course.visits.size == 8
  require trip.goes_in_order(course, seating) and trip.keeps_habits(course, seating, flock)
  claim shows(course, figure, :cued) != shows(course, figure, :otherwise)

  spec stop = steps_between(
    seating.seat_of(course.sender.figure),
    seating.seat_of(figure),
    course.move.direction,
  )
  prove course.visits[stop - 1].figure == figure
}

// A caption tells two species apart only by what's in ink.
pub proof fn only_ink_gives_a_species_away(first: Meal, second: Meal, figure: WildFigure) {
  spec one = caption(first, figure)
  spec other = caption(second, figure)
  claim if first.flock[figure] != second.flock[figure] and one != other {
    one.name != other.name
      or one.lines[0].text != other.lines[0].text
      or one.lines[1].text != other.lines[1].text
  }
}

// The claims of `caption` rest on `sightings_with_current`, so these say what it counts.
pub proof fn nothing_is_seen_at_first(
  flock: Flock,
  opener: Player,
  figure: WildFigure,
  side: Side,
) {
  claim sightings_with_current(Meal(flock, opener), figure, side) == 0
}

pub proof fn a_move_is_no_sighting(meal: Meal, move: Move, figure: WildFigure, side: Side) {
  claim sightings_with_current(after_move(meal, move), figure, side)
    == sightings_with_current(meal, figure, side)
}

pub proof fn each_visit_is_one_sighting(meal: Meal, figure: WildFigure, side: Side) {
  spec is_shown =
    meal.next_step() is some(:visit(visit)) and visit.figure == figure and visit.side == side
  claim sightings_with_current(after_step(meal), figure, side)
    == sightings_with_current(meal, figure, side) + (if is_shown { 1 } else { 0 })
}

// Prizes are judged by the courses that have been paid for, and those agree with the captions.
pub proof fn prizes_go_by_the_captions(meal: Meal, figure: WildFigure) {
  require meal.current is none and not meal.is_over()

  spec written = caption(meal, figure)
  claim is_named(meal.paid, figure) == (written.name is not none)
  claim has_inked_line(meal.paid, figure)
    == (written.lines[0].text is not none or written.lines[1].text is not none)
}

fn after_move(take meal: Meal, move: Move) -> Meal {
  _ = meal.send(move)
  meal
}

fn after_step(take meal: Meal) -> Meal {
  meal.advance()
  meal
}
