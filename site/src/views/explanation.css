footer {
  display: grid;
  grid-template-columns: repeat(auto-fit, minmax(14rem, 1fr));
  gap: 1.25rem 2.5rem;
  padding: 2rem clamp(1rem, 2.5vw, 1.5rem) 0;
}

h2 { font-size: 1.0625rem }
p { margin: 0.25rem 0 0; color: var(--muted-foreground); font-size: 0.875rem }
