// The buttons in the plate's top corner, and the rules that one of them opens.
import widgets/dialog
import widgets/shortcuts
import ./game
import ./keys
import ./rules/captions { sightings_to_ink }
import ./rules/menu { full_menu_size }
import ./rules/pencil { forecasts_per_turn }
import ./rules/prizes { first_prize, second_prize }
import ./sound

pub view Toolbar() {
  var shows_rules = false

  fn close_rules() {
    @shows_rules = false
    keys.return_to_game()
  }

  <div class="toolbar">
    <button class="ghost small" on.click={toggle_sound()}>
      if sound.is_on { "Silence" } else { "Birdsong" }
    </button>
    <button class="ghost small" on.click={@shows_rules = true}>"How to play"</button>
    <button class="ghost small" on.click={await leave_table()}>"New meal"</button>
  </div>
  if @shows_rules { <Rules on.close={close_rules()}/> }
}

fn toggle_sound() {
  sound.toggle()
  keys.return_to_game()
}

fn leave_table() {
  if await may_leave() { game.start_new_meal() }
  keys.return_to_game()
}

fn may_leave() -> Bool {
  if game.meal.courses().is_empty() or game.meal.is_over() { return true }
  await dialog.confirm(
    "Leave before coffee?",
    detail: "This meal will be lost.",
    accept: "Leave",
    decline: "Stay",
  )
}

view Rules(on.close) {
  <dialog.Dialog class="rules" aria-label="The rules" on.close={on.close()}>
    <div class="stack">
      <h2 tabindex="-1" autofocus>"Notes for the observer"</h2>
      <p>
        "You and a friend are Robin and Jay, in the hats. Nobody can read the bill, so the other "
        "seven diners pay by instinct. There are {full_menu_size} courses, and you take them in turn."
      </p>
      <p>
        <b>"On your turn, "</b>
        "swap any two neighbors, yourselves included, but not the pair that was just swapped. Then "
        "send the empty saucer once round from your own seat, either way. Your opponent passes it "
        "on, and afterward covers what the course lacks or pockets the excess."
      </p>
      <p>
        <b>"Watch the birds. "</b>
        "Each has one habit for the whole meal. It may depend on what the diner just before did, on "
        "what's in the saucer, on how soon or which way it comes, or on who sits alongside. A "
        "player's pass counts as a stop, and as putting in nothing. The first bird acts as if "
        "it followed a pass."
      </p>
      <p>
        <b>"Captions "</b>
        "have a line for each side of a habit, which is inked in at {sightings_to_ink} sightings. "
        "Once a bird has a line or its name in ink, the dots on a blank line count the sightings of "
        "that side. Until then, nothing tells you which side you've seen. "
        "Work it out sooner if you can. Plumage is no guide, since they all molt between meals."
      </p>
      <p>
        <b>"The key "</b>
        "lists all twelve species. While choosing a move, you can pencil one on any unnamed bird. "
        "Click its caption or press its number, and then click a species, or reach it with Tab and "
        "press Enter. You can change a guess or rub it out, and a species goes on one bird at a "
        "time. Your guesses show only on your turn, until that bird or species is named."
      </p>
      <p>
        <b>"A forecast "</b>
        "shows what the swap and direction that you're trying would raise, if your guesses are "
        "right. It stops at a bird with no name and no guess. You may forecast "
        "{forecasts_per_turn} different moves in a turn, and none carries over. Going back to one "
        "is free, and you may send any move."
      </p>
      <p>
        <b>"Prizes. "</b>
        "When a bird is named, the waiter pays {first_prize} coins for the older or only right "
        "guess, and {second_prize} for the other. Your guesses count as they stood when you last "
        "sent the saucer, and each dates from the first of your unbroken run of sends with it. One "
        "from after either of the bird's lines was inked earns nothing. A wrong one costs nothing."
      </p>
      <p>
        <b>"Call for coffee "</b>
        "to finish early, while choosing a move in any course before Fruit. You both have to "
        "agree, since there's one call in a meal and it can't be taken back. As soon as you've had "
        "equal turns, the waiter brings Fruit and then Coffee, and strikes off the courses between. "
        "Calling isn't a move, so it's still your turn. A bird that's named by its sightings earns "
        "prizes as usual, but one that's only revealed after coffee earns none."
      </p>
      <shortcuts.Sheet commands={keys.listed}/>
      <button class="primary" on.click={on.close()}>"Back to the table"</button>
    </div>
  </dialog.Dialog>
}
