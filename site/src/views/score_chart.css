figure { margin: 1rem 0 0; padding-top: 0.75rem; border-top: 1px solid var(--border) }

figcaption {
  display: flex;
  gap: 0.5rem;
  align-items: center;
  margin: 0 0 0.375rem;
  color: var(--muted-foreground);
  font-size: 0.8125rem;
  white-space: nowrap;
}

select { width: auto; min-width: 0; height: 1.75rem; min-height: 0; padding-block: 0; border-color: var(--border) }

svg { display: block; width: 100% }
text { fill: var(--muted-foreground); font-size: 10.5px }
polyline { fill: none; stroke: var(--option); stroke-width: 2.5; stroke-linecap: round; stroke-linejoin: round }
circle { fill: var(--option); stroke: var(--foreground) }
.grid { stroke: var(--border) }
.now { stroke: var(--foreground) }
