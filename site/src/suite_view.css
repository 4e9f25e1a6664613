.suite-spot { z-index: 2; display: flex; align-items: center; justify-content: center; pointer-events: none }
.suite-pin { flex: none; width: 1rem; border-radius: 50%; background: var(--foreground); box-shadow: 0 0 0 1px var(--card); color: var(--background); font-size: 0.625rem; font-weight: 700; line-height: 1rem; text-align: center; pointer-events: auto }

/* Cases often face each other across a boundary, so a pin that's wider than its square leans away. */
.crowded-before { margin-inline-start: max(0px, 1rem - 100%) }
.crowded-after { margin-inline-end: max(0px, 1rem - 100%) }
