// The small print in the plate's lower corners, which is enough to start playing by.
import ./game
import ./wording

pub view Margins() {
  <div class="margin left">
    <h2>"Explanation of the plate"</h2>
    <p>
      "Seven birds pay by instinct. Swap two neighbors and send the saucer round. "
      "Your opponent covers what the course lacks, or pockets the excess. "
      "The fuller purse after coffee wins. "
      <b>"The field notes are below. ↓"</b>
    </p>
  </div>
  <div class="margin right">
    <p class="keys">
      <kbd>"a"</kbd>" to "<kbd>"i"</kbd>" or "<kbd>"←"</kbd>" "<kbd>"→"</kbd>" try a swap, "
      <kbd>"w"</kbd>" calls for coffee"<br/>
      <kbd>"k"</kbd>
      " opens the key, "
      <kbd>"1"</kbd>
      " to "
      <kbd>"7"</kbd>
      " guess, "
      <kbd>"p"</kbd>
      " forecasts"
      <br/>
      <kbd>"Space"</kbd>" changes direction, "<kbd>"Enter"</kbd>" sends, "<kbd>"s"</kbd>" skips"
    </p>
    <p><i>{wording.census(game.shown_coins)}</i></p>
  </div>
}
