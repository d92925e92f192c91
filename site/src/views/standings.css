ol, ul { display: grid; gap: 0.625rem; margin: 0; padding: 0; list-style: none }
ol:has(li) + ul:has(li) { margin-top: 0.75rem }

li {
  display: grid;
  grid-template-columns: 1.75rem minmax(0, 1fr) auto;
  gap: 0.125rem 0.75rem;
  margin: 0;
  overflow-wrap: anywhere;
  print-color-adjust: exact;
}

.place {
  display: grid;
  grid-row: span 2;
  place-items: center;
  align-self: center;
  height: 1.75rem;
  border-radius: 50%;
  background: var(--option);
  color: var(--on-option);
  font-size: 0.875rem;
  font-weight: 700;
}

.name, .score { font-weight: 600; font-variant-numeric: tabular-nums }
.bar, small, .closest { grid-column: 2 / -1 }
small { color: var(--muted-foreground) }
.closest { color: var(--muted-foreground); font-size: 0.8125rem }

.bar { display: flex; height: 0.625rem; overflow: hidden; border-radius: 0.2rem; background: var(--secondary) }
.bar div { background: var(--option); box-shadow: inset -1px 0 var(--card); transition: width 0.12s }

.ruled-out { color: var(--muted-foreground) }
.ruled-out .place { background: var(--secondary); color: inherit }
