/* The class on a DraftBox brings this to its input. */
input { width: 100%; min-width: 0; font-variant-numeric: tabular-nums; text-overflow: ellipsis }
.segmented [aria-pressed="true"] { background: var(--option); color: var(--on-option) }

/* It lies over the line below the field, so that nothing moves when it appears. */
small {
  position: absolute;
  inset: 2.25rem 0 auto;
  height: 1.75rem;
  overflow: hidden;
  background: var(--card);
  font-size: 0.6875rem;
  line-height: 0.875rem;
  white-space: normal;
  pointer-events: none;
}

.stars { display: flex; align-items: center; height: 2.25rem }
.stars label { position: relative; display: flex; margin: 0; padding: 0.375rem 0.125rem; color: var(--input) }
.stars :global(svg) { width: 1.25rem; height: 1.25rem; stroke-width: 1.5; pointer-events: none }
.stars .lit { color: color-mix(in srgb, var(--option, var(--ring)) 70%, var(--foreground)) }
.stars .lit :global(svg) { fill: var(--option, var(--ring)) }
.stars input { position: absolute; inset: 0; width: 100%; height: 100%; margin: 0; opacity: 0; cursor: pointer }
.stars label:has(:focus-visible) { border-radius: 0.25rem; outline: 2px solid var(--ring) }
