.weight + .weight { margin-top: 0.5rem }

.heading { display: flex; gap: 0.25rem; align-items: center; margin-bottom: 0.5rem }
.about { display: flex; flex: 1; flex-wrap: wrap; gap: 0 0.625rem; align-items: baseline; min-width: 0 }
h3 { margin: 0; font: 600 1rem/1.4 var(--font-sans); overflow-wrap: anywhere }
.span { color: var(--muted-foreground); font-size: 0.8125rem }

/* The class on a DraftBox brings this to its input. */
input {
  flex: none;
  width: 3rem;
  height: 2rem;
  min-height: 0;
  padding: 0;
  border-color: var(--border);
  font-size: 1.0625rem;
  font-weight: 700;
  font-variant-numeric: tabular-nums;
  text-align: center;
}

.heading button { color: var(--muted-foreground) }
.heading button[aria-pressed="true"] { background: var(--foreground); color: var(--card) }
