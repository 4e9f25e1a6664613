h2 { margin-top: 1.5rem }
h2:first-child { margin-top: 0 }
h3 { font-size: 1.125rem; text-wrap: wrap }

.explained { --map-height: 13rem; display: grid; grid-template-columns: repeat(auto-fit, minmax(min(24rem, 100%), 1fr)); gap: 1rem 2.5rem }
.words { display: grid; align-content: start; justify-items: start; gap: 0.6rem }
.words > * { margin-block: 0 }

.folded { display: grid; gap: 1rem; padding-block: 0.7rem; border-bottom: 1px solid var(--border) }
.summary { display: flex; flex-wrap: wrap; align-items: center; gap: 0.25rem 1rem }
.summary > div { flex: 1 1 15rem }
.summary > :first-child { justify-content: center; min-width: 3.75rem }
.summary button { height: auto; text-align: start; white-space: normal }

.faulty { outline: 1.5px solid var(--destructive); background: repeating-linear-gradient(135deg, color-mix(in srgb, var(--destructive) 45%, transparent) 0 3px, transparent 0 7px) }
.swatch { width: 0.7rem; height: 0.7rem }
