section {
  grid-column: 1 / -1;
  margin-block: 14px 32px;
  padding: 18px clamp(12px, 2.4%, 32px) 24px;
  background: var(--paper);
  box-shadow: 0 1px 8px #5a431f40;
}

h2 {
  margin: 0 0 10px;
  font-size: 18px;
  font-weight: normal;
  letter-spacing: 0.25em;
  text-align: center;
  text-transform: uppercase;
}

.trip { display: flex; flex-wrap: wrap; gap: 4px 0; margin: 0; padding: 0; list-style: none }
.trip li { min-width: 56px; margin: 0; font-size: 16px; line-height: 26px; text-align: center; white-space: nowrap }
.pass { padding-inline: 4px; color: var(--player); font-size: 14px }
.sum { display: block; color: var(--faded-ink); font-size: 14px; font-style: italic; line-height: 1.1 }

.call { margin-bottom: 10px; text-align: center }
.call :global(svg) { margin-inline-end: 6px }

.unwritten { display: grid; justify-items: center; gap: 8px; padding-block: 20px; color: var(--faded-ink) }
.unwritten :global(svg) { width: 32px; height: 32px; stroke-width: 1.2 }

.figure {
  display: inline-grid;
  width: 24px;
  height: 24px;
  border: 3px solid;
  border-radius: 50%;
  box-shadow: 0 0 0 0.5px var(--faded-ink);
  font-size: 13px;
  font-style: italic;
  place-content: center;
}

h3 { margin: 16px 0 4px; font-size: 18px; font-variant: small-caps; font-weight: normal }
.prizes { columns: 26rem; margin: 0; padding-left: 18px }
.prizes li { margin: 0 }
.prizes li::marker { color: var(--player) }

@media (width >= 1200px) {
  .trip { flex-wrap: nowrap }
}
