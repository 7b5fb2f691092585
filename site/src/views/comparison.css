.pair { display: grid; padding-block: 0.2rem; line-height: 1.3 }
.pair small { font-size: 0.75rem; font-weight: 400 }
.pair small:not([class]) { color: var(--muted-foreground) }

/* A figure with no note under it stays in line with its neighbors. */
.pair:not(:has(small))::after { content: "\a0"; font-size: 0.75rem }

.title { display: flex; align-items: center; gap: 0.6rem }
.title svg { flex: none; width: 2.3rem; height: 2.3rem }
.title path { fill: var(--band); stroke: var(--band); stroke-width: 0.5 }
.title em { font-weight: 600 }

.title button {
  justify-self: start;
  font-weight: 600;
  text-align: start;
  white-space: normal;
  overflow-wrap: anywhere;
}

section :global(tr) { --row-background: var(--card) }
section :global(thead th) { background: var(--card) }
section :global(tr:has(.is-open)) { --row-background: var(--selected) }

/* In a narrow table each row is a card, with one line for each figure. */
@container (width < 788px) {
  .pair { display: flex; align-items: baseline; gap: 0.5rem; padding: 0 }
  .title .pair { display: grid; gap: 0 }
}
