.key {
  width: min(68rem, 96vw);
  max-width: none;
  max-height: 96dvh;
  padding: 0 clamp(10px, 2vw, 22px) 18px;
  border: 4px double var(--faded-ink);
  border-radius: 0;
  box-shadow: 0 0 0 8px var(--paper);
  scroll-padding-top: 60px;
}

header {
  position: sticky;
  top: 0;
  z-index: 1;
  display: flex;
  align-items: center;
  justify-content: space-between;
  gap: 8px;
  margin: 0;
  padding-block: 12px 8px;
  background: var(--paper);
}

h2 {
  margin: 0;
  outline: none;
  font-size: clamp(14px, 3.4vw, 18px);
  font-weight: normal;
  letter-spacing: 0.2em;
  text-transform: uppercase;
}

.entries {
  display: grid;
  grid-template-columns: repeat(auto-fill, minmax(min(300px, 100%), 1fr));
  gap: 0 14px;
  margin: 0;
  padding: 0;
  list-style: none;
}

.entries li { margin: 0; border-top: 1px solid var(--border) }
.entry { display: grid; padding: 6px 8px; font-size: 15px; line-height: 1.25; text-align: left }
.entry .name { font-size: 17px; font-variant: small-caps }
.entry i { color: var(--faded-ink) }
