h2 { margin-top: 1.5rem }
h2:first-child { margin-top: 0 }
h3 { font-size: 1.125rem; text-wrap: wrap }

.explained { --map-height: 13rem; display: grid; grid-template-columns: repeat(auto-fit, minmax(min(24rem, 100%), 1fr)); gap: 1rem 2.5rem }
.words { display: grid; align-content: start; justify-items: start; gap: 0.6rem }
.words > * { margin-block: 0 }

.folded { display: grid; gap: 1rem; padding-block: 0.7rem; border-bottom: 1px solid var(--border) }
.summary { display: flex; flex-wrap: wrap; align-items: center; gap: 0.25rem 1rem }
.summary > div { flex: 1 1 15rem }
.summary > :first-child { justify-content: center; min-width: 3.75rem }
.summary button { height: auto; text-align: start; white-space: normal }

/* Each red stripe is edged with the page's color, so that it stands out on any answer's, even pink. */
.faulty {
  --red: light-dark(#a50e1c, #ff8f8f);
  outline: 2px solid var(--red);
  outline-offset: -1px;
  background: repeating-linear-gradient(135deg, var(--card) 0 1px, var(--red) 0 3px, var(--card) 0 4px, transparent 0 7px);
}

.swatch { width: 0.7rem; height: 0.7rem }
