.verdict {
  display: grid;
  gap: 0.625rem;
  align-content: space-between;
  padding: 1.125rem clamp(1rem, 2.5vw, 1.5rem);
  border-radius: 1rem;
  background: var(--option, #ddd6c9);
  color: var(--on-option);
  overflow-wrap: anywhere;
  transition: background-color 0.25s;
  print-color-adjust: exact;
}

h2 { font: 700 clamp(1.3rem, 2.1vw, 1.65rem)/1.2 var(--font-heading) }
.detail { margin-top: 0.375rem; font-size: 1.0625rem; line-height: 1.4 }
.closest { font-size: 0.9375rem; line-height: 1.35 }

footer { display: flex; gap: 0.75rem; align-items: center; justify-content: space-between }
small, .caveat { color: inherit; font-size: 0.8125rem }
.caveat { display: flex; gap: 0.375rem; align-items: center }

button { flex: none; border: 0; background: var(--on-option); color: #fff }
button:hover { background: color-mix(in srgb, var(--on-option) 80%, transparent) }
button:focus-visible { outline-color: var(--on-option) }
