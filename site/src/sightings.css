p { padding: 6px 8px 0; font-size: 15px; line-height: 1.25 }
i { color: var(--faded-ink) }

.sightings :global(:is(th, td)) {
  height: auto;
  padding: 1px clamp(2px, 0.6vw, 8px);
  font-size: clamp(13px, 3vw, 15px);
  line-height: 1.25;
  text-align: left;
}

.sightings :global(th), .sightings :global(th *) { white-space: normal }
.sightings :global(td:nth-child(2)) { font-weight: bold }
