.check { display: flex; flex: 1; flex-direction: column; gap: 0.75rem; padding: 0.9rem; outline: none }
small { display: block; color: var(--muted-foreground) }
p { margin: 0 }

.limit { display: grid; grid-template-columns: 1fr auto; gap: 0.25rem }
.limit input { grid-column: 1 / -1; width: 100% }

ul { margin: 0; padding: 0; list-style: none }
li { display: flex; align-items: center; justify-content: space-between; gap: 0.25rem; margin: 0; padding: 0.6rem 0; border-top: 1px solid var(--border) }
li button { flex: none }
li.wood { --flaw: #ff3b30 }
li.groove { --flaw: #1e9bff }

li strong::before {
  content: "";
  display: inline-block;
  width: 0.65rem;
  height: 0.65rem;
  margin-right: 0.45rem;
  border-radius: 50%;
  background: var(--flaw);
  box-shadow: 0 0 6px var(--flaw);
}

.all-clear { display: grid; justify-items: center; gap: 0.4rem; margin: auto 0; padding: 1rem; text-align: center }
.all-clear :global(svg) { width: 2.5rem; height: 2.5rem; color: var(--success) }
