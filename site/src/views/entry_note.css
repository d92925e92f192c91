/* It takes the same room whatever it says, so that no row or column changes size. */
.entry-note {
  contain: size;
  height: 1.75rem;
  color: var(--muted-foreground);
  font-size: 0.75rem;
  line-height: 0.875rem;
}

span {
  display: -webkit-box;
  overflow: hidden;
  overflow-wrap: anywhere;
  white-space: normal;
  -webkit-box-orient: vertical;
  -webkit-line-clamp: 2;
}
