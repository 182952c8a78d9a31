/* These are for a screen reader alone, except in the Cropped layout, in ../layouts.css. */
.bill, .guide {
  position: absolute;
  width: 1px;
  height: 1px;
  padding: 0;
  overflow: hidden;
  clip-path: inset(50%);
}

.guide {
  display: grid;
  grid-template-columns: repeat(auto-fill, minmax(160px, 1fr));
  gap: 14px;
  margin: 0;
  background: var(--paper);
  font-size: 15px;
  line-height: 1.25;
  list-style: none;
}

.bill { text-align: center }

li { margin: 0 }
h2 { margin: 0; font-size: 17px; font-variant: small-caps; font-weight: normal }
.credit { color: var(--player); font-style: italic }
i, .blank { color: var(--faded-ink) }
