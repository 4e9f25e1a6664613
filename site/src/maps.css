.map {
  display: grid;
  grid-template: ". . held" auto "down-name down squares" auto ". . across" auto ". . across-name" auto / auto auto minmax(0, 1fr);
  gap: 0.25rem 0.4rem;
  margin: 0;
  color: var(--muted-foreground);
  font-size: 0.75rem;
}

.held { grid-area: held; display: flex; align-items: center; justify-content: end; gap: 0.75rem }
.held input { width: 9rem }
.down-name { grid-area: down-name; place-self: center; writing-mode: vertical-rl; rotate: 180deg; font-weight: 600 }
.across-name { grid-area: across-name; justify-self: center; font-weight: 600 }

.squares, .across-ticks { display: grid; grid-template-columns: repeat(var(--columns), minmax(0, 1fr)) }
.squares, .down-ticks { display: grid; grid-template-rows: repeat(var(--rows), minmax(0, 1fr)); height: min(var(--rows) * 2.5rem, 19rem) }
.down-ticks { grid-area: down }
.across-ticks { grid-area: across }
.down-ticks span { display: flex; align-items: center; justify-content: end }
.across-ticks span { display: flex; justify-content: center; white-space: nowrap }

.squares { grid-area: squares; position: relative; isolation: isolate; outline: 1px solid var(--border); background: var(--card) }

/* The lines between the squares lie over the colors. */
.squares::after {
  --line: color-mix(in srgb, var(--foreground) 8%, transparent);
  content: "";
  position: absolute;
  inset: 0;
  background-image: linear-gradient(to right, var(--line) 1px, transparent 0), linear-gradient(var(--line) 1px, transparent 0);
  background-size: calc(100% / var(--columns)) 100%, 100% calc(100% / var(--rows));
  pointer-events: none;
}

.patch { display: grid; place-content: center; overflow: hidden; box-shadow: inset 0 0 0 1px var(--card); font-weight: 600; line-height: 1.1; text-align: center }
