.items { margin: 0; padding: 0.4rem; list-style: none; }
.items > li { margin: 0; }
.items > .starts-section { margin-top: 0.35rem; padding-top: 0.35rem; border-top: 1px solid var(--border); }

h3 {
  margin: 0.2rem 0.5rem;
  color: var(--muted-foreground);
  font: 600 0.7rem var(--font-sans);
  letter-spacing: 0.06em;
  text-transform: uppercase;
}

.item {
  display: grid;
  grid-template-columns: minmax(1.4rem, auto) 1fr auto;
  gap: 0.45rem;
  align-items: baseline;
  width: 100%;
  padding: 0.3rem 0.5rem;
  border-radius: 6px;
  font-size: 0.9rem;
  text-align: start;
}

.item-number { color: var(--muted-foreground); font-weight: 600; }
.item-title { overflow-wrap: anywhere; }
.item.lit { background: var(--highlight); }
.outcome { display: inline-flex; gap: 0.25rem; align-items: baseline; width: auto; border-radius: 4px; }
.outcome :global(svg) { width: 0.75rem; height: 0.75rem; color: var(--muted-foreground); }
