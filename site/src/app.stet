import widgets/toasts
import widgets/tooltips
import ./controls { SwapLetters, TurnBar }
import ./game
import ./guide { Guide }
import ./keys
import ./margins { Margins }
import ./plate/plate { Plate }

view Page() {
  <main on.keydown={keys.press(event)}>
    <h1 class="sr-only">"Field Guide to the Bill"</h1>
    <div class="plate">
      <Plate/>
      if game.is_choosing { <SwapLetters/> }
      <Margins/>
    </div>
    <TurnBar/>
    <Guide/>
    <toasts.ToastList/>
    <tooltips.Tooltips/>
  </main>
}
