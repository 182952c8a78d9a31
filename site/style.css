@import "stet/look";

@palette { color: #6b4a2b; gray: warm }

:root {
  --paper: #f6eedb;
  --ink: #382a1e;
  /* This is darker than the canvas's faded_ink, in plate/brush.stet. That has enough contrast on
     paper, but would have only 4 to 1 on the ground behind the controls, where text needs 4.5. */
  --faded-ink: #6b5841;
  --tan: #bba987;
  --graphite: #5f6670;
  --background: var(--paper);
  --foreground: var(--ink);
  --card: var(--paper);
  --popover: var(--paper);
  --muted-foreground: var(--faded-ink);
  --border: #d8c9a8;
  --font-sans: "Iowan Old Style", "Palatino Linotype", Palatino, "Liberation Serif", serif;
  --font-heading: var(--font-sans);
  --font-size: 16px;
  --radius: 3px;
  color-scheme: light;
}

html, body {
  background: #e4d7ba;
  color: var(--ink);
}

p { margin: 0 }

/* The plate is as large as it can be while the controls still fit under it. */
main {
  width: min(100%, max(900px, (100dvh - 142px) * 1280 / 750));
  margin-inline: auto;
  outline: none;
}

.plate {
  position: relative;
  container-type: inline-size;
  box-shadow: 0 1px 8px #5a431f40;
}

.picture { position: relative }

.picture canvas {
  display: block;
  width: 100%;
  aspect-ratio: 1280 / 750;
}

.robin { --player: #a8401e }
.jay { --player: #2f5899 }

/* Whatever is in pencil is gray, and in a hand of its own. */
.penciled { color: var(--graphite); font-family: sans-serif; font-style: italic }

main.out-of-reach { display: flex; flex-direction: column; gap: 16px; max-width: 34rem; padding: 32px 16px }

.toasts { --toasts-inset: auto 1rem 9.5rem auto }
dialog { background: var(--paper); color: var(--ink) }
.confirm-buttons .danger { background: #96283c }

/* A wide, short window has the controls beside the plate, which can then take its whole height. */
@media (width >= 1140px) and (aspect-ratio >= 17 / 10) {
  main {
    display: grid;
    grid-template-columns: minmax(0, 1fr) 236px;
    width: min(100%, max(900px, 100dvh * 1280 / 750) + 236px);
  }

  .toasts { --toasts-inset: auto 1rem 1rem auto }
}

/* A small screen shows only the middle of the plate, and lists the captions below it. */
@media (width < 860px), (width < 1140px) and (height < 500px) {
  .plate { overflow: clip; background: var(--paper) }
  .picture { margin: 0 -26% -10.5% }
}

/* A phone that's held sideways has the controls beside that middle, which is 842 by 616 without its
   title. It's as large as fits under the toolbar, and never smaller than on an upright phone. */
@media (560px <= width < 1140px) and (height < 500px) {
  main {
    display: grid;
    grid-template-columns: clamp(390px, 100% - 250px, (100dvh - 36px) * 842 / 616) minmax(0, 1fr);
    width: 100%;
  }

  .picture { margin-top: -5.5% }
  .toasts { --toasts-inset: auto 1rem 1rem auto }
}

button.ghost:enabled:hover { background: #8a6a3a1c }
