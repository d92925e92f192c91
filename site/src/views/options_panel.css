.options { grid-column: 1 / -1; outline: none }
.options > .muted { margin-top: 0.75rem }
.options :global(tr) { --row-background: var(--card) }
.options :global(td) { padding-block: 0.5rem; vertical-align: top }
th { background: var(--card) }

/* The focus is scrolled clear of the pinned names. */
.options :global(.pin-first) { scroll-padding-inline-start: 16rem }

.column-name { max-width: 9rem; white-space: normal; text-align: start }
.column-name:hover { color: var(--foreground) }
.column-name :global(svg) { display: inline; width: 0.75rem; height: 0.75rem; margin-left: 0.375rem }

.name-cell { display: flex; gap: 0.5rem; align-items: center; min-width: 14rem; height: 2.25rem }
.name-cell input { flex: 1; width: 0; font-weight: 600; text-overflow: ellipsis }
.name-cell button { color: var(--muted-foreground) }

.entry-cell {
  position: relative;
  display: grid;
  grid-template: minmax(2.25rem, auto) / 100%;
  align-items: center;
  min-width: 7.75rem;
}

/* The table would cut off a tried entry's outline in the last column. */
.options :global(td:last-child) { padding-inline-end: 0.25rem }

.tried {
  border-radius: 0.25rem;
  background: color-mix(in srgb, var(--option) 22%, transparent);
  outline: 2px dashed var(--foreground);
  outline-offset: 2px;
}

.tried > strong {
  position: absolute;
  inset: auto 0.25rem -0.375rem auto;
  padding-inline: 0.375rem;
  border-radius: 0.25rem;
  background: var(--foreground);
  color: var(--card);
  font-size: 0.6875rem;
  line-height: 0.875rem;
}

.standing { display: flex; gap: 0.375rem; align-items: center; height: 1.25rem; font-size: 0.75rem }
.meter { flex: 1; height: 4px; overflow: hidden; border-radius: 2px; background: var(--secondary) }
.meter span { display: block; height: 100%; background: var(--option); transition: width 0.2s }
.points { min-width: 3ch; color: var(--muted-foreground); font-variant-numeric: tabular-nums; text-align: end }

/* On a phone, each row is a card. */
@media (width < 40rem) {
  .options :global(td) { padding-block: 0 }
  .options :global(td::before) { padding-top: 0.5rem }
}
