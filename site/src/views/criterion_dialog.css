small { display: block; color: var(--muted-foreground); font-weight: 400 }

.measures { display: grid; grid-template-columns: repeat(2, minmax(0, 1fr)); gap: 0.5rem }

.measures label {
  width: auto;
  margin: 0;
  padding: 0.5rem 0.625rem;
  border: 1px solid var(--border);
  border-radius: 0.5rem;
  cursor: pointer;
}

.measures label:has(:checked) { border-color: var(--ring); background: var(--selected) }

.number-settings { display: grid; grid-template-columns: repeat(3, minmax(0, 1fr)); gap: 0.5rem }
.number-settings input { width: 100%; min-width: 0 }
.number-settings small { grid-column: 1 / -1 }

footer { flex-wrap: wrap }
.removal { flex: 1 }
.removal:has(small) { flex-basis: 100% }
