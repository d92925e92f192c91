@import "stet/look";

/* The page itself is ink on paper, so that color always stands for an option. */
@palette { color: #3d6fb4; gray: warm; buttons: ink }

:root {
  --font-heading: "Iowan Old Style", Charter, "Palatino Linotype", Georgia, "Liberation Serif", serif;
  --paper: light-dark(#f7f4ee, #151311);
  --on-option: #1f1b16;
  --room-for-bar: 7rem;
}

.option-blue { --option: #74aef2 }
.option-orange { --option: #f79d5c }
.option-green { --option: #68c69b }
.option-pink { --option: #f09ac0 }
.option-yellow { --option: #ecd05a }
.option-violet { --option: #b198ee }
.option-cyan { --option: #86dde6 }
.option-brown { --option: #bba083 }

html, body { background: var(--paper) }

/* A trial's bar covers neither the focus nor a toast, and no toast covers it. */
.trying :is(input, button, select) { scroll-margin-bottom: var(--room-for-bar) }
.trying .toasts { --toasts-inset: auto 1rem var(--room-for-bar) auto }

h2 { font: 700 1.35rem/1.3 var(--font-heading) }

.page {
  max-width: 78rem;
  margin-inline: auto;
  padding: 0 clamp(0.75rem, 3vw, 2rem) var(--room-for-bar);
}

.panel {
  min-width: 0;
  padding: clamp(1rem, 2.5vw, 1.5rem);
  border: 1px solid var(--border);
  border-radius: 1rem;
  background: var(--card);
}

.panel > header {
  display: flex;
  flex-wrap: wrap;
  gap: 0.5rem 1rem;
  align-items: start;
  margin-bottom: 1rem;
}

.panel hgroup { flex: 1 1 14rem }
.panel hgroup p { font-size: 0.875rem }

.swatch {
  display: inline-block;
  flex: none;
  width: 0.75rem;
  height: 0.75rem;
  border-radius: 50%;
  background: var(--option);
}
