.make { display: grid; grid-template-columns: repeat(auto-fit, minmax(min(17rem, 100%), 1fr)); align-items: start; gap: 1rem 2.5rem; padding: 0.9rem }
small { display: block; color: var(--muted-foreground) }

.depth { display: grid; grid-template-columns: 1fr auto; gap: 0.25rem }
.depth input, .depth small { grid-column: 1 / -1; width: 100% }

dl { display: grid; grid-template-columns: repeat(3, minmax(0, 1fr)); gap: 0.5rem; margin: 0 }
dt { color: var(--muted-foreground); font-size: 0.875em; font-weight: normal }
dd { margin: 0; font-size: 1.15rem; font-variant-numeric: tabular-nums; white-space: nowrap }

.saving { display: flex; flex-wrap: wrap; gap: 0.25rem 0.5rem }
/* The margin brings what's said below a button into view with it. */
.saving button { flex: 1 0 auto; scroll-margin-bottom: 7rem }
.saving div, .saving small { flex-basis: 100% }
.saving p { margin: 0.25rem 0 }
