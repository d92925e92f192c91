.board, .weighing, .results { display: grid; grid-template-columns: minmax(0, 1fr); gap: 1rem }

@media (width >= 56rem) {
  .weighing { grid-template-columns: minmax(0, 3fr) minmax(0, 2fr) }
  .results { position: sticky; top: 1rem; align-self: start }
}

@media (width < 56rem) {
  .results { display: contents }

  /* This leaves room for longer wording, so that the page seldom has to move under a slider. */
  .results > :global(.verdict) { order: -1; min-height: 14.5rem }
}
