// The key to the species, which opens over the table.
import widgets/dialog
import ./keys
import ./rules/species { Side, Species }

pub var is_open = false

pub fn open() { @is_open = true }

fn close() {
  @is_open = false
  keys.return_to_game()
}

pub view SpeciesKey() {
  <dialog.Dialog class="key" aria-label="Key to the species" on.close={close()}>
    <header>
      <h2 tabindex="-1" autofocus>"Key to the species"</h2>
      <button class="primary small" on.click={close()}>"Back to the table"</button>
    </header>
    <ul class="entries">
      for bird in Species.all {
        <li><Entry bird={bird}/></li>
      }
    </ul>
  </dialog.Dialog>
}

view Entry(bird: Species) {
  <span class="entry">
    <span><span class="name">{bird.title}</span>" "<i>{bird.latin}</i></span>
    for side in Side.all {
      <span>{bird.describe(side)}</span>
    }
  </span>
}
