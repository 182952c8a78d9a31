.guide {
  display: grid;
  grid-template-columns: repeat(auto-fill, minmax(160px, 1fr));
  gap: 14px;
  margin: 0;
  padding: 14px;
  background: var(--paper);
  font-size: 15px;
  line-height: 1.25;
  list-style: none;
}

.bill { padding: 6px 14px 12px; text-align: center }

li { margin: 0 }
h2 { margin: 0; font-size: 17px; font-variant: small-caps; font-weight: normal }
.credit { color: var(--player); font-style: italic }
i, .blank { color: var(--faded-ink) }

@media (width >= 1140px), (width >= 860px) and (height >= 500px) {
  .bill, .guide {
    position: absolute;
    width: 1px;
    height: 1px;
    padding: 0;
    overflow: hidden;
    clip-path: inset(50%);
  }
}

@media (560px <= width < 1140px) and (height < 500px) {
  .bill, .guide { grid-column: 1 / -1 }
}
