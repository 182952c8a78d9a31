.toolbar { position: absolute; top: 2.6%; right: 1.7%; z-index: 1; display: flex }
.toolbar button { color: var(--faded-ink); font-size: 15px; font-variant: small-caps }

.rules { width: min(52rem, 94vw); max-width: none }
h2 { margin: 0; outline: none }

@media (width < 860px), (width < 1140px) and (height < 500px) {
  .toolbar { position: static; justify-content: center }
}

/* Here it covers the plate's title. */
@media (560px <= width < 1140px) and (height < 500px) {
  .toolbar { position: relative; inset: auto; background: var(--paper) }
}
