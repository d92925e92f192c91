h1 { margin: 0.25rem -0.5rem 0.625rem; font-size: clamp(1.6rem, 4vw, 2.5rem); line-height: 1.15 }

h1 textarea {
  display: block;
  width: 100%;
  min-height: 0;
  padding: 0.25rem 0.5rem;
  border: 0;
  border-radius: 0.5rem;
  background: none;
  box-shadow: none;
  font: inherit;
  resize: none;
}

h1 textarea:is(:hover, :focus) { background: var(--card); box-shadow: 0 0 0 1px var(--border) }
