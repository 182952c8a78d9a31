import widgets/dialog
import widgets/toasts
import widgets/tooltips
import ./controls { GuessButtons, SwapLetters, TurnBar }
import ./game
import ./guide { Guide }
import ./keeping/keeping
import ./keys
import ./margins { Margins }
import ./notes { FieldNotes }
import ./plate/plate { Plate }
import ./sound { Speaker, WebAudio }
import ./species_key { SpeciesKey }
import ./toolbar { Toolbar }

with Speaker = WebAudio {}

// Coffee is never called for until the players have agreed.
claim before game.call_for_coffee() { dialog.confirm returned true }

view Page() {
  if keeping.is_behind { <MealOutOfReach/> } else { <Table/> }
}

view MealOutOfReach() {
  <main class="out-of-reach">
    <h1>"Field Guide to the Bill"</h1>
    <p role="alert">
      "This tab has a later meal that the page can't get, perhaps because the browser's storage is "
      "full. Go Back or Forward to the visit where you last played it, or give it up for a new one."
    </p>
    <div class="row">
      <button class="primary" on.click={game.start_new_meal()}>"New meal"</button>
    </div>
  </main>
}

view Table() {
  <main on.keydown={keys.press(event)}>
    <h1 class="sr-only">"Field Guide to the Bill"</h1>
    <div class="plate">
      <Toolbar/>
      <div class="picture">
        <Plate key={game.plate}/>
        <GuessButtons/>
        if game.is_choosing { <SwapLetters/> }
      </div>
      <Margins/>
    </div>
    <TurnBar/>
    <Guide/>
    <FieldNotes/>
    if species_key.is_open { <SpeciesKey/> }
    <dialog.ConfirmDialog/>
    <toasts.ToastList/>
    <tooltips.Tooltips/>
  </main>
}
