h1 { margin-block: 0.5rem 1.25rem; font-size: clamp(1.6rem, 4vw, 2.5rem); line-height: 1.15 }

.board {
  display: grid;
  grid-template-columns: minmax(0, 3fr) minmax(0, 2fr);
  grid-template-rows: auto 1fr auto;
  gap: 1rem;
}

.board > :global(.weights) { grid-area: 1 / 1 / 3 / 2 }

@media (width < 56rem) {
  .board { grid-template: none / minmax(0, 1fr) }
  .board > :global(.weights) { grid-area: auto }

  /* This leaves room for longer wording, so that the sliders don't shift under a finger. */
  .board > :global(.verdict) { min-height: 11.5rem }
}
