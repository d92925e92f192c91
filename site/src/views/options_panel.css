.options { --background: var(--card); grid-column: 1 / -1; outline: none }
.options > .muted { margin-top: 0.75rem }
.options :global(td) { vertical-align: top }

@media (width < 40rem) {
  .options :global(td) { align-items: baseline }
}

.name-cell { display: flex; gap: 0.25rem; align-items: center; min-width: 13rem }
.name-cell input { flex: 1; width: 0; font-weight: 600; text-overflow: ellipsis }
.name-cell input:not(:hover, :focus) { border-color: transparent; background: none; box-shadow: none }
.name-cell button { color: var(--muted-foreground) }

.entry-cell {
  position: relative;
  display: grid;
  grid-template: minmax(2.25rem, auto) / 100%;
  align-items: center;
  width: 8rem;
}

.standing { display: flex; gap: 0.375rem; align-items: center; height: 1.25rem; font-size: 0.75rem }
.meter { flex: 1; height: 4px; overflow: hidden; border-radius: 2px; background: var(--secondary) }
.meter span { display: block; height: 100%; background: var(--option); transition: width 0.2s }
.points { min-width: 3ch; color: var(--muted-foreground); font-variant-numeric: tabular-nums; text-align: end }
