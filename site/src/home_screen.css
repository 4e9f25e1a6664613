.round { display: flex; flex-flow: row wrap; align-items: center; gap: 1.25rem 3rem; padding: 1.5rem; background: linear-gradient(110deg, var(--selected), var(--card) 65%) }
.round h2 { font-size: 1.75rem }
.about, .standing { display: grid; justify-items: start; gap: 0.6rem }
.about { flex: 3 1 20rem; min-width: 0 }
.standing { flex: 1 1 18rem }
.about > *, .standing > * { margin-block: 0 }
.round :global(.stage) { background: var(--card); box-shadow: 0 0 0 1px var(--border) }
