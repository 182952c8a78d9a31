/* The page's four layouts. Each one's sizes are written here and nowhere else.

     Stacked    The whole plate, with the controls below it. This is the default.
     Wide       The whole plate, with the controls beside it.
     Cropped    Only the middle of the plate, with the controls and the captions below it.
     Sideways   That middle, with the controls beside it. It builds on Cropped, so its sizes have to
                be among Cropped's.

   The views' own sheets come after this one, so a rule that overrides theirs begins with `main`. */

/* Stacked. The plate is as large as it can be while the controls still fit under it. */
main {
  width: min(100%, max(900px, (100dvh - 142px) * 1280 / 750));
  margin-inline: auto;
}

.toasts { --toasts-inset: auto 1rem 9.5rem auto }

/* Wide. In a wide, short window the plate can take the whole height. */
@media (width >= 1140px) and (aspect-ratio >= 17 / 10) {
  main {
    display: grid;
    grid-template-columns: minmax(0, 1fr) 236px;
    width: min(100%, max(900px, 100dvh * 1280 / 750) + 236px);
  }

  .toasts { --toasts-inset: auto 1rem 1rem auto }

  main .turn-bar { grid-template-columns: 1fr 1fr; align-content: start; gap: 6px 4px; padding: 12px 8px 0 14px }
  main .purse { padding-inline: 0; font-size: 14px; white-space: nowrap }
  main .turn { grid-area: 2 / 1 / 3 / 3; gap: 10px }
  main .turn p { display: grid; gap: 4px; min-height: calc(6lh + 4px); font-size: 16px; line-height: 1.2 }
  main :is(.buttons, .directions, .aids) { flex-flow: column; align-items: stretch }
  main .aids { gap: 8px; padding-top: 14px; border-top: 1px solid var(--tan) }
  main .turn .aids p { flex: none; min-height: 3lh; text-align: center }
}

/* Cropped. A small screen has no room for the plate's sides, where the captions are. */
@media (width < 860px), (width < 1140px) and (height < 500px) {
  .plate { overflow: clip; background: var(--paper) }
  .picture { margin: 0 -26% -10.5% }

  /* plate.stet reads this and leaves the captions off the canvas, so they show as text instead. */
  .picture canvas { --framing: cropped }
  main :is(.bill, .guide) { position: static; width: auto; height: auto; overflow: visible; clip-path: none }
  main .bill { padding: 6px 14px 12px }
  main .guide { padding: 14px }

  main .toolbar { position: static; justify-content: center }

  main .margin {
    position: relative;
    inset: auto;
    width: auto;
    padding: 6px 14px;
    background: var(--paper);
    font-size: max(13px, 2.2cqw);
    line-height: 1.4;
    text-align: left;
  }

  main .margin .keys { display: none }

  main button.guess {
    top: calc((var(--perch-y) - 100) * 100% / 750);
    left: calc((var(--perch-x) - 45) * 100% / 1280);
    width: calc(90 * 100% / 1280);
    height: calc(100 * 100% / 750);
    color: transparent;
  }

  main .swaps label { width: min(24px, 6.4vw); height: min(24px, 6.4vw); font-size: 15px }
  main .swaps label:has(:focus-visible) { outline-offset: -1px }
  main .turn-bar { grid-template-columns: 1fr 1fr; padding-inline: 12px }
  main .purse { align-self: auto }
  main .turn { grid-area: 1 / 1 / 2 / 3 }
  main .turn p { display: grid; min-height: 3lh; line-height: 1.3 }
  main .aids { flex-wrap: wrap; margin: 4px 0 0 }
  main .turn .aids p { flex-basis: 100%; min-height: 40px; text-align: center }
}

/* Sideways. The plate's middle is 842 by 616 without its title. On a phone that's held sideways it's
   as large as fits under the toolbar, and never smaller than on an upright one. */
@media (560px <= width < 1140px) and (height < 500px) {
  main {
    display: grid;
    grid-template-columns: clamp(390px, 100% - 250px, (100dvh - 36px) * 842 / 616) minmax(0, 1fr);
    width: 100%;
  }

  .picture { margin-top: -5.5% }
  .toasts { --toasts-inset: auto 1rem 1rem auto }
  main :is(.bill, .guide) { grid-column: 1 / -1 }

  /* The toolbar covers the plate's title. */
  main .toolbar { position: relative; inset: auto; background: var(--paper) }

  /* The bar is kept to the screen's height, so that giving it the focus doesn't scroll the table away. */
  main .turn-bar { align-self: start; gap: 4px; max-height: 100dvh; padding: 4px 6px; overflow-y: auto }
  main .purse { padding: 2px 0 0; font-size: 13px; line-height: 1.1; white-space: nowrap }
  main .purse strong { font-size: 24px }
  main .turn { grid-area: 2 / 1 / 3 / 3 }
  main .turn p { min-height: 5lh; font-size: 14px; line-height: 1.15 }
  main .buttons { gap: 5px }
  main .directions { flex-wrap: wrap; width: 100% }
  main .directions label { flex: auto; padding: 6px 4px; font-size: 14px }
  main .buttons button { flex: auto; padding-inline: 4px; font-size: 14px }
  main .aids { gap: 4px; margin-top: 0 }
  main .aids button { flex: auto; padding-inline: 4px; font-size: 13px }
  main .turn .aids p { min-height: 36px }
}
