/* Each radio button is invisible and fills its label, which is what's seen. */
label {
  position: relative;
  display: flex;
  align-items: center;
  justify-content: center;
  gap: 0.4em;
  border: 1px solid var(--player);
  background: var(--paper);
  color: var(--player);
}

label input {
  position: absolute;
  inset: 0;
  width: 100%;
  height: 100%;
  margin: 0;
  opacity: 0;
  cursor: pointer;
}

label input:disabled { cursor: not-allowed }
label:has(:enabled):hover { box-shadow: 0 0 0 1px var(--player) }
label:has(:focus-visible) { outline: 2px solid var(--ink); outline-offset: 2px }
label:has(:checked) { background: var(--player); color: var(--paper) }
label:has(:disabled) { --player: #9a8a6e }

.swaps label {
  position: absolute;
  width: 28px;
  height: 28px;
  border-radius: 50%;
  translate: -50% -50%;
  font-size: 17px;
  font-style: italic;
}

.swaps label:has(:disabled) {
  background: linear-gradient(135deg, #0000 47%, var(--player) 48% 52%, #0000 53%) var(--paper);
}

/* These are placed in the plate's own units, of which there are 1280 by 750. */
button.guess {
  position: absolute;
  top: calc((var(--caption-y) - 20) * 100% / 750);
  left: calc((var(--caption-x) - 6) * 100% / 1280);
  display: flex;
  align-items: start;
  justify-content: end;
  width: calc(234 * 100% / 1280);
  height: calc(82 * 100% / 750);
  padding: 3px;
  color: var(--graphite);
}

button.guess :global(svg) { width: 14px; height: 14px }
button.guess:hover { background: #8a6a3a14 }

.turn-bar {
  display: grid;
  grid-template-columns: minmax(8rem, auto) 1fr minmax(8rem, auto);
  align-items: center;
  gap: 8px 12px;
  padding-block: 8px;
  outline: none;
  container-type: inline-size;
}

.turn { display: grid; gap: 5px; text-align: center }

/* There's room for the longest sentence, so that the buttons stay still. */
.turn p {
  align-content: center;
  min-height: 2lh;
  font-size: clamp(15px, 1.5cqw, 18px);
  line-height: 1.1;
}

.turn i { color: var(--faded-ink) }

.buttons { display: flex; flex-wrap: wrap; justify-content: center; gap: 8px 14px }
.directions { display: flex }
.directions label { padding: 6px 12px }

.aids { display: flex; align-items: center; justify-content: center; gap: 4px 10px }
.aids button { flex: none; border: 1px solid var(--faded-ink); background: var(--paper) }

/* The number of forecasts that are left has to stay legible. */
.aids button:disabled { border-color: var(--tan); background: none; color: var(--faded-ink); opacity: 1 }

.turn .aids p { flex: 0 1 22rem; font-size: 14px; text-align: left }
#forecast { color: #454b54; font-size: 15px }

.purse {
  display: grid;
  padding: 6px 18px 4px;
  border: 3px double transparent;
  color: var(--player);
  font-variant: small-caps;
  text-align: center;
}

.purse.moving { border-color: var(--player); background: var(--paper) }
.purse strong { font-size: 36px; font-weight: normal; line-height: 1.05 }

/* In a small window the row of aids spreads under the purses, to leave room for its sentence. The
   Cropped layout, in ../layouts.css, undoes this. */
@container (800px <= width < 1100px) {
  .purse { align-self: start }
  .aids { margin-inline: -110px }
}

/* Forced colors would flatten every mark here, so each is drawn in the system's own colors. */
@media (forced-colors: active) {
  label { --player: CanvasText; --paper: Canvas; forced-color-adjust: none }
  label:has(:checked) { --player: Highlight; color: HighlightText }
  label:has(:disabled) { --player: GrayText }
  label:has(:checked:disabled) { color: Canvas }
  .directions label { --ink: CanvasText }

  .swaps label:has(:disabled) {
    border-style: dashed;
    background: linear-gradient(135deg, #0000 45%, GrayText 46% 54%, #0000 55%) Canvas;
  }

  .purse:not(.moving) { border-color: Canvas }

  /* These lie on the canvas, which keeps its colors. */
  button.guess { forced-color-adjust: none }
}
