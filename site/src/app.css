h1 { margin: 0 -0.5rem 0.75rem; font-size: clamp(1.6rem, 4vw, 2.5rem); line-height: 1.15 }

h1 textarea {
  display: block;
  width: 100%;
  min-height: 0;
  padding: 0.25rem 0.5rem;
  border-color: transparent;
  background: none;
  box-shadow: none;
  font: inherit;
  resize: none;
}

h1 textarea:hover { border-color: var(--input) }

.board {
  display: grid;
  grid-template-columns: minmax(0, 3fr) minmax(0, 2fr);
  grid-template-rows: auto 1fr auto;
  gap: 1rem;
}

.board > :global(.weights) { grid-area: 1 / 1 / 3 / 2 }

@media (width < 56rem) {
  .board { grid-template: none / minmax(0, 1fr) }
  .board > :global(.weights) { grid-area: auto }

  /* This leaves room for longer wording, so that the sliders don't shift under a finger. */
  .board > :global(.verdict) { min-height: 11.5rem }
}
