// The bill and the captions again as text, for a screen reader or a cropped plate.
import ./game
import ./wording

pub view Guide() {
  <p class="bill">{wording.bill(game.meal)}</p>
  <ul class="guide" aria-label="Captions">
    for figure, caption in game.written key figure {
      <li id="caption-{figure + 1}">
        <h2>"{figure + 1}. {caption.name?.title else "Unidentified"}"</h2>
        if game.guesses.at(figure) is some(bird) { <p class="penciled">"{bird.title}?"</p> }
        <p><i>{caption.name?.latin else wording.sightings(game.meal, figure)}</i></p>
        if caption.finder is some(finder) {
          <p class="credit {finder.name}">{wording.credit(finder)}</p>
        }
        for index, line in caption.lines key index {
          <p class.blank={line.text is none}>{line.text else wording.blank_line(line.sightings)}</p>
        }
      </li>
    }
  </ul>
}
