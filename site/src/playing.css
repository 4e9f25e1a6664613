.tally { display: flex; flex-wrap: wrap; gap: 0.2rem; color: color-mix(in srgb, var(--foreground) 22%, transparent); font-size: 1rem }
.tally > span { display: flex; transition: color 0.4s }
.caught { color: var(--primary-text) }
.caught :global(svg) { fill: color-mix(in srgb, currentColor 30%, transparent) }
