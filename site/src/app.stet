import widgets/dialog
import widgets/toasts
import widgets/tooltips
import ./controls { GuessButtons, SwapLetters, TurnBar }
import ./game
import ./guide { Guide }
import ./keys
import ./margins { Margins }
import ./notes { FieldNotes }
import ./plate/plate { Plate }
import ./sound { Speaker, WebAudio }
import ./species_key { SpeciesKey }
import ./toolbar { Toolbar }

with Speaker = WebAudio {}

// Coffee is never called for until the players have agreed.
claim before game.call_for_coffee() { dialog.confirm returned true }

view Page() {
  <main on.keydown={keys.press(event)}>
    <h1 class="sr-only">"Field Guide to the Bill"</h1>
    <div class="plate">
      <Toolbar/>
      <div class="picture">
        <Plate key={game.plate}/>
        <GuessButtons/>
        if game.is_choosing { <SwapLetters/> }
      </div>
      <Margins/>
    </div>
    <TurnBar/>
    <Guide/>
    <FieldNotes/>
    if species_key.is_open { <SpeciesKey/> }
    <dialog.ConfirmDialog/>
    <toasts.ToastList/>
    <tooltips.Tooltips/>
  </main>
}
