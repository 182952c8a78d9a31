.toolbar { position: absolute; top: 2.6%; right: 1.7%; z-index: 1; display: flex }
.toolbar button { color: var(--faded-ink); font-size: 15px; font-variant: small-caps }

.rules { width: min(52rem, 94vw); max-width: none }
h2 { margin: 0; outline: none }
