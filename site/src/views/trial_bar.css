/* It lies over the page, so that nothing moves when it comes or goes. */
.trial-bar {
  position: fixed;
  inset: auto 0.75rem 0.75rem;
  z-index: 10;
  display: flex;
  flex-wrap: wrap;
  gap: 0.5rem 1.25rem;
  align-items: center;
  justify-content: end;
  width: fit-content;
  margin-inline: auto;
  padding: 0.625rem 0.75rem 0.625rem 1rem;
  border: 2px dashed var(--foreground);
  border-radius: 1rem;
  background: var(--card);
  box-shadow: 0 4px 24px #0004;
}

p { flex: auto; margin: 0; overflow-wrap: anywhere }

@media print {
  .trial-bar { position: static; margin-top: 1rem; box-shadow: none }
  .row { display: none }
}
