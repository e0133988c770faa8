.make { display: grid; grid-template-columns: repeat(auto-fit, minmax(min(17rem, 100%), 1fr)); align-items: start; gap: 1rem 2.5rem; padding: 0.9rem }
small { display: block; color: var(--muted-foreground) }

.depth { display: grid; grid-template-columns: 1fr auto; gap: 0.25rem }
.depth input, .depth small { grid-column: 1 / -1; width: 100% }
