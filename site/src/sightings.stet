// What one bird has done in each course, and what it faced at the time.
import fields
import extra/data_table { column }
import ./game
import ./rules/course { Course }
import ./rules/menu
import ./rules/players { WildFigure }
import ./wording

data Sighting {
  course: Text,
  way: Text,
  stop: Int,
  beside: Text,
  last: Text,
  saucer: Int,
  gift: Text,
}

Sighting is fields.Fields

fn Sighting.of(course: Course, figure: WildFigure) -> Sighting? {
  visit = try course.visits.first_where(seen => seen.figure == figure)
  offer = visit.offer
  Sighting {
    course: menu.title(course.number),
    way: offer.direction.name,
    stop: offer.stop,
    beside: if offer.is_beside_player { "yes" } else { "no" },
    last: if offer.last == 0 { "a pass" } else { wording.signed(offer.last) },
    saucer: offer.saucer,
    gift: wording.signed(visit.gift),
  }
}

pub view Sightings(figure: WildFigure) {
  live columns = [
    column("course", "Course", sortable: false),
    column("gift", "Put in", sortable: false),
    column("last", "After", sortable: false),
    column("saucer", "Saucer held", sortable: false),
    column("stop", "Stop", sortable: false),
    column("beside", "Beside a player", sortable: false),
    column("way", "Way round", sortable: false),
  ]
  live seen = game.meal.paid.filter_map(course => Sighting.of(course, figure))
  live table = data_table.table(@seen, sighting => sighting.course, @columns)

  <div class="sightings">
    if @seen.is_empty() {
      <p><i>"No. {figure + 1} has not yet been observed."</i></p>
    } else {
      <data_table.Table table={@table} label="Sightings of No. {figure + 1}" cards={false}/>
    }
    for line in game.written[figure].lines.filter_map(line => line.text) {
      <p><i>"In ink: "</i>{line}<i>" It's too late for a new guess to win a prize."</i></p>
    }
  </div>
}
