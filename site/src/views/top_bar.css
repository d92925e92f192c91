header { display: flex; gap: 0.25rem; align-items: center; padding-block: 0.75rem 0.25rem }

.name {
  display: flex;
  flex: 1;
  gap: 0.5rem;
  align-items: center;
  margin: 0;
  font-weight: 700;
  white-space: nowrap;
}

@media (width < 26rem) {
  .name span { display: none }
}

@media print {
  header { display: none }
}
