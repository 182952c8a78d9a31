// The field notes under the plate: every course so far, beak by beak, with the latest first.
import fields
import icons { Icon }
import extra/data_table { column }
import ./game
import ./plate/plumage
import ./rules/course { Course }
import ./rules/menu
import ./rules/players { player_of }
import ./wording

data Row { number: Int, course: Text, sent: Text, raised: Int, price: Int, settlement: Text }
Row is fields.Fields

fn Row.of(course: Course) -> Row {
  Row {
    number: course.number,
    course: menu.title(course.number),
    sent: "{course.sender.title}, {course.move.direction.name}",
    raised: course.collected(),
    price: course.price(),
    settlement: wording.settlement(course),
  }
}

pub view FieldNotes() {
  live columns = [
    column("course", "Course", sortable: false),
    column("sent", "Sent by", sortable: false),
    column("trip", "Beak by beak, with the saucer's running sum", sortable: false, has_data: false),
    column("raised", "Raised", sortable: false, numeric: true),
    column("price", "Price", sortable: false, numeric: true),
    column("settlement", "Settled", sortable: false),
  ]
  live rows = game.meal.paid.reversed().map(Row.of)
  live table = data_table.table(@rows, row => row.course, @columns)

  <section aria-label="Field notes">
    <h2>"Field notes"</h2>
    if wording.call_note(game.meal) is some(said) {
      <p class="call"><Icon name={icons.coffee}/>{said}</p>
    }
    if @rows.is_empty() {
      <p class="unwritten"><Icon name={icons.notebook_pen}/>"Nothing has been observed yet."</p>
    } else {
      <data_table.Table table={@table} label="Courses so far">
        view cell(row, field) {
          if field != "trip" {
            "{@table.cell_text(row, field)}"
          } else if game.meal.paid.first_where(paid => paid.number == row.number) is some(course) {
            <Trip course={course}/>
          }
        }
      </data_table.Table>
    }
    if not game.meal.prizes.paid().is_empty() { <Prizes/> }
  </section>
}

view Prizes() {
  <h3>"Prizes"</h3>
  <ul class="prizes">
    for index, prize in game.meal.prizes.paid() key index {
      <li class={prize.winner.name}>
        "{menu.title(prize.course)}: {wording.award(game.meal, prize)}"
      </li>
    }
  </ul>
}

view Trip(course: Course) {
  live looks = plumage.deal(game.plate)

  <ol class="trip">
    for visit in course.visits key visit.figure {
      <li data-tip={wording.deed(game.meal, visit)}>
        if player_of(visit.figure) is some(player) {
          <span class="pass {player.name}">"{player.title} passes"</span>
        } else {
          <span class="figure" style.border-color={@looks[visit.figure].back}>
            "{visit.figure + 1}"
          </span>
          " {wording.signed(visit.gift)}"
        }
        <span class="sum">"= {visit.offer.saucer + visit.gift}"</span>
      </li>
    }
  </ol>
}
