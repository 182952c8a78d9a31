.margin {
  position: absolute;
  bottom: 3.4%;
  width: 32%;
  color: var(--faded-ink);
  font-size: 1.2cqw;
  line-height: 1.3;
}

.left { left: 2.4% }
.right { right: 2.4%; line-height: 1.6; text-align: right }

h2 { margin: 0; color: var(--ink); font-size: 1.1em; font-variant: small-caps; font-weight: normal }

kbd {
  padding: 0 0.4em;
  border: 1px solid var(--tan);
  background: var(--paper);
  color: var(--ink);
  font: inherit;
  line-height: 1.2;
}
