.steps { padding: 0; color: var(--muted-foreground); list-style: none }
li { max-width: none; margin: 0 }
strong { display: flex; align-items: center; gap: 0.5rem; color: var(--foreground) }
strong :global(svg) { color: var(--primary-text) }
