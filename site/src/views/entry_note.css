/* It takes the same room whatever it says, so that no row or column changes size. */
.entry-note { contain: size layout; height: 1.75rem }

button {
  display: flex;
  align-items: start;
  width: auto;
  max-width: 100%;
  height: 100%;
  min-height: 0;
  padding: 0;
  color: var(--muted-foreground);
  font-size: 0.75rem;
  line-height: 0.875rem;
  text-align: start;
}

button:enabled { text-decoration: underline dotted; text-underline-offset: 2px }
button:enabled:hover { color: var(--foreground); text-decoration-style: solid }
button:disabled { opacity: 1 }

span {
  display: -webkit-box;
  overflow: hidden;
  overflow-wrap: anywhere;
  white-space: normal;
  -webkit-box-orient: vertical;
  -webkit-line-clamp: 2;
}

/* This makes way for a complaint about what was typed, and leaves the button where it is. */
:global(small) ~ .entry-note span { translate: 0 0.5rem }
