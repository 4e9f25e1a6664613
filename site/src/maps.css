.map {
  display: grid;
  grid-template: ". . held" auto "down-name down squares" auto ". . across" auto ". . across-name" auto / auto auto minmax(0, 1fr);
  gap: 0.25rem 0.4rem;
  margin: 0;
  color: var(--muted-foreground);
  font-size: 0.75rem;
}

.held { grid-area: held; display: flex; align-items: center; justify-content: end; gap: 0.75rem }
.held input { width: 9rem }
.down-name { grid-area: down-name; place-self: center; writing-mode: vertical-rl; rotate: 180deg; font-weight: 600 }
.across-name { grid-area: across-name; justify-self: center; font-weight: 600 }

.squares, .across-ticks { display: grid; grid-template-columns: repeat(var(--columns), minmax(0, 1fr)) }
.squares, .down-ticks { display: grid; grid-template-rows: repeat(var(--rows), minmax(0, 1fr)); height: min(var(--rows) * 2.5rem, var(--map-height, 19rem)) }
.down-ticks { grid-area: down }
.across-ticks { grid-area: across }
.down-ticks span { display: flex; align-items: center; justify-content: end }
.across-ticks span { display: flex; justify-content: center; white-space: nowrap }

.squares { grid-area: squares; position: relative; isolation: isolate; outline: 1px solid var(--border); background: var(--card) }

/* The lines between the squares lie over the colors. */
.squares::after {
  --line: color-mix(in srgb, var(--foreground) 8%, transparent);
  content: "";
  position: absolute;
  inset: 0;
  background-image: linear-gradient(to right, var(--line) 1px, transparent 0), linear-gradient(var(--line) 1px, transparent 0);
  background-size: calc(100% / var(--columns)) 100%, 100% calc(100% / var(--rows));
  pointer-events: none;
}

.patch { display: grid; grid-template: subgrid / subgrid; overflow: hidden; box-shadow: inset 0 0 0 1px var(--card); font-weight: 600; line-height: 1.1; text-align: center }

/* A label has its patch's color behind it, so that it can be read over a bug's hatching. */
.patch-label { z-index: 1; place-self: center; padding-inline: 0.2rem; border-radius: 3px; background: inherit; pointer-events: none }

/* Pins differ in shape and fill as well as in color. */
.pin-spot { z-index: 1; display: flex; align-items: center; justify-content: center; pointer-events: none }
.pin { flex: none; width: 0.7rem; height: 0.7rem; border: 2px solid var(--muted-foreground); border-radius: 50%; background: var(--card); pointer-events: auto }
.pin.hit { border-color: var(--success); background: var(--success); box-shadow: 0 0 0 1px var(--card) }
.pin.wrong { border-color: var(--warning-mark); border-radius: 1px; background: var(--warning-mark); box-shadow: 0 0 0 1px var(--card); rotate: 45deg; scale: 0.85 }

.answer-key { margin-top: 0.5rem; display: flex; flex-wrap: wrap; gap: 0.25rem; font-size: 0.75rem }

.pin-key { margin-top: 0.5rem; display: flex; flex-wrap: wrap; gap: 0.25rem 1rem; color: var(--muted-foreground); font-size: 0.75rem }
.pin-key > span { display: flex; align-items: center; gap: 0.35rem }
