/* Only the boxes scroll, so that a complaint and the buttons stay in view. */
form { display: flex; flex-direction: column; max-height: max(100dvh - 5.5rem, 22rem) }
form > p { margin: 0 }

.boxes {
  display: grid;
  gap: 0.5rem;
  min-height: 2.5rem;
  margin: -0.25rem;
  padding: 0.25rem; /* This leaves room for the focus ring. */
  overflow-y: auto;
}

label { display: flex; gap: 0.75rem; align-items: center; margin: 0 }
label span { flex: 1; overflow-wrap: anywhere }
label small { display: flex; gap: 0.25rem; align-items: center }

input {
  flex: none;
  width: 4.5rem;
  font-variant-numeric: tabular-nums;
  text-align: center;
  scroll-margin-block: 0.5rem;
}

footer { flex-wrap: wrap }
footer p { flex-basis: 100%; margin: 0 }
