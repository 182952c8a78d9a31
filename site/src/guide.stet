// The captions again as text, for a screen reader and for a screen too narrow for the whole plate.
import ./game
import ./rules/captions { sightings_to_ink }
import ./wording

pub view Guide() {
  <ul class="guide" aria-label="Captions">
    for figure, caption in game.written key figure {
      <li id="caption-{figure + 1}">
        <h2>"{figure + 1}. {caption.name?.title else "Unidentified"}"</h2>
        <p><i>{caption.name?.latin else wording.sightings(game.meal, figure)}</i></p>
        for index, line in caption.lines key index {
          <p class.blank={line.text is none}>
            {line.text else "{line.sightings} of {sightings_to_ink} sightings."}
          </p>
        }
      </li>
    }
  </ul>
}
