@import "stet/look";
@import "./layouts.css";

@palette { color: #6b4a2b; gray: warm }

:root {
  --paper: #f6eedb;
  --ink: #382a1e;
  /* This is darker than the canvas's faded_ink, in plate/brush.stet. That has enough contrast on
     paper, but would have only 4 to 1 on the ground behind the controls, where text needs 4.5. */
  --faded-ink: #6b5841;
  --tan: #bba987;
  --graphite: #5f6670;
  --background: var(--paper);
  --foreground: var(--ink);
  --card: var(--paper);
  --popover: var(--paper);
  --muted-foreground: var(--faded-ink);
  --border: #d8c9a8;
  --font-sans: "Iowan Old Style", "Palatino Linotype", Palatino, "Liberation Serif", serif;
  --font-heading: var(--font-sans);
  --font-size: 16px;
  --radius: 3px;
  color-scheme: light;
}

html, body {
  background: #e4d7ba;
  color: var(--ink);
}

p { margin: 0 }

main { outline: none }

.plate {
  position: relative;
  container-type: inline-size;
  box-shadow: 0 1px 8px #5a431f40;
}

.picture { position: relative }

.picture canvas {
  display: block;
  width: 100%;
  aspect-ratio: 1280 / 750;
}

.robin { --player: #a8401e }
.jay { --player: #2f5899 }

/* Whatever is in pencil is gray, and in a hand of its own. */
.penciled { color: var(--graphite); font-family: sans-serif; font-style: italic }

main.out-of-reach { display: flex; flex-direction: column; gap: 16px; max-width: 34rem; padding: 32px 16px }

dialog { background: var(--paper); color: var(--ink) }
.confirm-buttons .danger { background: #96283c }

button.ghost:enabled:hover { background: #8a6a3a1c }
