import widgets/tooltips
import ./controls { SwapLetters, TurnBar }
import ./game
import ./guide { Guide }
import ./plate/plate { Plate }
import ./wording

view Page() {
  <main>
    <h1 class="sr-only">"Field Guide to the Bill"</h1>
    <div class="plate">
      <Plate/>
      if game.is_choosing { <SwapLetters/> }
      <p class="census">{wording.census(game.meal.coins)}</p>
    </div>
    <TurnBar/>
    <Guide/>
    <tooltips.Tooltips/>
  </main>
}
