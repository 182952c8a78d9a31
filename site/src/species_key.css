.key {
  width: min(68rem, 96vw);
  max-width: none;
  max-height: 96dvh;
  padding: 0 clamp(10px, 2vw, 22px) 18px;
  border: 4px double var(--faded-ink);
  border-radius: 0;
  box-shadow: 0 0 0 8px var(--paper);
  scroll-padding-top: 60px;
}

header {
  position: sticky;
  top: 0;
  z-index: 1;
  display: flex;
  align-items: center;
  justify-content: space-between;
  gap: 8px;
  margin: 0;
  padding-block: 12px 8px;
  background: var(--paper);
}

h2 {
  margin: 0;
  outline: none;
  font-size: clamp(14px, 3.4vw, 18px);
  font-weight: normal;
  letter-spacing: 0.2em;
  text-transform: uppercase;
}

.entries {
  display: grid;
  grid-template-columns: repeat(auto-fill, minmax(min(300px, 100%), 1fr));
  gap: 0 14px;
  margin: 0;
  padding: 0;
  list-style: none;
}

.entries li { position: relative; margin: 0; border-top: 1px solid var(--border) }
.entry { display: grid; padding: 6px 8px; font-size: 15px; line-height: 1.25; text-align: left }
.entry .name { font-size: 17px; font-variant: small-caps }
.entry i { color: var(--faded-ink) }
.whose { position: absolute; right: 8px; bottom: 6px; font-size: 15px; line-height: 1.25 }

.entries button { display: block; width: 100% }
.entries button:hover { background: #8a6a3a1c }
.entries button[aria-pressed="true"] { background: #fdfaf0; box-shadow: inset 0 0 0 1.5px var(--graphite) }

.key :global([role="tablist"]) { flex-wrap: wrap; gap: 0; margin: 0 }
.key :global([role="tabpanel"]) { margin: 0; padding: 4px 0 0 }

.key :global([role="tab"]) {
  display: grid;
  flex: 1 1 0;
  place-content: start center;
  gap: 0;
  min-width: 84px;
  height: auto;
  min-height: 44px;
  padding: 2px 4px;
  font-size: 16px;
  line-height: 1.2;
  white-space: normal;
}

.key :global([role="tab"][aria-selected="true"]) { background: #8a6a3a1c; color: var(--player) }
.key :global([role="tab"] .penciled) { font-size: 13px }

.prompt { display: flex; align-items: center; justify-content: space-between; gap: 8px; padding: 6px 0 6px 8px }
.prompt button { flex: none; border: 1px solid var(--faded-ink); background: none }
.prompt p { color: var(--player); font-weight: bold; line-height: 1.2 }

/* With forced colors, what's chosen has the system's highlight, and so has all that's written on it. */
@media (forced-colors: active) {
  .key :global([role="tab"][aria-selected="true"]), .entries button[aria-pressed="true"] {
    --graphite: HighlightText;
    --faded-ink: HighlightText;
    background: Highlight;
    color: HighlightText;
    forced-color-adjust: none;
  }
}
