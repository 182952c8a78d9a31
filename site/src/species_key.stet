// The key to the species, which opens over the table. It's also where the mover pencils a guess.
import icons { Icon }
import widgets/dialog
import widgets/tabs
import ./game
import ./keys
import ./rules/pencil { can_guess }
import ./rules/players { WildFigure, wild_count }
import ./rules/species { Side, Species }
import ./sightings { Sightings }

pub var is_open = false
var picked: WildFigure? = none

// The birds that the mover may pencil just now, and the one that the key is turned to.
pub live guessable = List
  .filled_by(wild_count, figure => WildFigure(figure))
  .filter(figure => can_guess(game.known, figure, none))

live subject = @guessable.first_where(figure => figure == @picked) else @guessable.first()

pub fn open(at: WildFigure? = none) {
  @is_open = true
  @picked = at
}

fn close() {
  @is_open = false
  keys.return_to_game()
}

// A bird's number turns to it.
fn press(event: KeyEvent) {
  @picked = @guessable.first_where(figure => event.key == "{figure + 1}") else @picked
}

pub view SpeciesKey() {
  <dialog.Dialog
    class="key {game.meal.mover().name}"
    aria-label="Key to the species"
    on.close={close()}
    on.keydown={press(event)}
  >
    <header>
      <h2 tabindex="-1" autofocus>"Key to the species"</h2>
      <button class="primary small" on.click={close()}>"Back to the table"</button>
    </header>
    if @subject is some(figure) {
      <Birds selected={figure}/>
      <tabs.Panel id="birds">
        <Sightings figure={figure}/>
        <Prompt figure={figure}/>
        <Entries/>
      </tabs.Panel>
    } else {
      <Entries/>
    }
  </dialog.Dialog>
}

view Birds(selected: WildFigure) {
  <tabs.Tabs
    id="birds"
    aria-label="Unnamed birds"
    items={@guessable}
    selected={selected}
    on.select={@picked = value}
  >
    view label(figure) {
      "No. {figure + 1} "
      if game.guesses.at(figure) is some(bird) { <span class="penciled">"{bird.title}?"</span> }
    }
  </tabs.Tabs>
}

view Prompt(figure: WildFigure) {
  live guess = game.guesses.at(figure)
  live mover = game.meal.mover()

  <div class="prompt">
    <p role="status">
      if @guess is some(bird) {
        "{@mover.title} has penciled {bird.title} on No. {figure + 1}."
      } else {
        "{@mover.title}, pick a species to pencil on No. {figure + 1}."
      }
    </p>
    // It's never disabled outright, since it would drop the focus as it was pressed.
    <button class="small" aria-disabled={@guess is none} on.click={game.guess(figure, none)}>
      <Icon name={icons.eraser}/>"Rub out"
    </button>
  </div>
}

view Entries() {
  <ul class="entries">
    for bird in Species.all {
      <li>
        if @subject is some(figure) and can_guess(game.known, figure, bird) {
          <button
            class="plain"
            aria-pressed={game.guesses.at(figure) == bird}
            on.click={game.guess(figure, bird)}
          >
            <Entry bird={bird}/>
          </button>
        } else {
          <Entry bird={bird}/>
        }
      </li>
    }
  </ul>
}

view Entry(bird: Species) {
  <span class="entry">
    <span><span class="name">{bird.title}</span>" "<i>{bird.latin}</i></span>
    for side in Side.all {
      <span>{bird.describe(side)}</span>
    }
  </span>
  if game.known.names.find(bird) is some(figure) {
    <b class="whose">"No. {figure + 1}"</b>
  } else if game.guesses.find(bird) is some(figure) {
    <span class="whose penciled">"No. {figure + 1}?"</span>
  }
}
