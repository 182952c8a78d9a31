// What the guide has written about each bird. It's the only way that the page learns a species.
import ./meal { Meal }
import ./players { WildFigure }
import ./species { Side }

// A side of a habit is written down once it has been seen this often.
pub const sightings_to_ink = 3

// A bird is named sooner if it has shown both sides of its habit.
const varied_sightings_to_name = 4
const sightings_to_name = 6

pub data Name { title: Text, latin: Text }
pub data Line { sightings: Int, text: Text? }
pub data Caption { name: Name?, lines: [Line; 2] }

pub fn caption(meal: Meal, figure: WildFigure) -> Caption {
  // Every bird begins wholly unlabeled.
  claim if meal.paid.is_empty() and meal.current is none {
    result.name is none and result.lines.all(line => line.text is none)
  }

  // Each side of the habit is told, and told truly, just when it has been seen three times.
  claim every side: Side {
    spec text = result.lines[Int(side)].text
    if meal.is_over() or times_seen(meal, figure, side) >= 3 {
      text is some(told) and told == meal.flock[figure].describe(side)
    } else {
      text is none
    }
  }

  lines = [line_about(meal, figure, :cued), line_about(meal, figure, :otherwise)]
  is_varied = lines.all(line => line.sightings > 0)
  needed = if is_varied { varied_sightings_to_name } else { sightings_to_name }
  if lines.sum(line => line.sightings) < needed and not meal.is_over() {
    return Caption { name: none, lines }
  }

  bird = meal.flock[figure]
  Caption { name: Name { title: bird.title, latin: bird.latin }, lines }
}

fn line_about(meal: Meal, figure: WildFigure, side: Side) -> Line {
  sightings = times_seen(meal, figure, side)
  if sightings < sightings_to_ink and not meal.is_over() { return Line { sightings, text: none } }
  Line { sightings, text: meal.flock[figure].describe(side) }
}

fn times_seen(meal: Meal, figure: WildFigure, side: Side) -> Int {
  meal.courses()
    .count(course => course.visits.any(visit => visit.figure == figure and visit.side == side))
}
