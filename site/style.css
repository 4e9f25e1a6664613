@import "stet/look";

/* The build works out the page's colors from this one. A view's own styles are beside it, in src/. */
@palette { color: #2f6b3a; gray: warm }

:root {
  --font-heading: "Iowan Old Style", "Palatino Linotype", Palatino, Georgia, serif;
  --radius: 10px;
}

h1 { font-size: 2rem }
h2 { font-family: var(--font-heading); font-size: 1.375rem }
.flow section { border-top: 0 }
.stats { margin-bottom: 1.25rem }
h1, h2, h3, .eyebrow, .story, .name, .stats dd, .alert { overflow-wrap: anywhere }

.brand { color: var(--primary-text); font-family: var(--font-heading); font-size: 1.125rem }
.eyebrow { color: var(--primary-text); font-size: 0.75rem; font-weight: 600; letter-spacing: 0.06em; text-transform: uppercase }
.story { max-width: 44rem; white-space: pre-line }
.person { display: inline-flex; align-items: center; gap: 0.5rem; color: inherit; text-decoration: none }
.flow > .alert { max-width: none; margin-bottom: 1rem }
.short-form { max-width: 30rem }
.problems, .void-notice { display: block }
.problems ul, .void-notice p { margin-block: 0.25rem 0 }

/* Two columns, which stack on a narrow screen. */
.halves { display: grid; grid-template-columns: repeat(auto-fit, minmax(min(27rem, 100%), 1fr)); gap: 2rem 2.5rem; align-items: start }
.halves > *, .halves section { display: grid; grid-template-columns: minmax(0, 1fr); gap: 0.75rem }
.halves section > * { margin-block: 0 }
.halves > div:not(.card) { gap: 2rem }

.side-by-side { display: grid; grid-auto-columns: minmax(0, 1fr); grid-auto-flow: column; gap: 0.75rem }
.editor { max-width: none; gap: 2rem }
.workbench, .basics, .workbench section { display: grid; grid-template-columns: minmax(0, 1fr); align-items: start; gap: 2rem }
.workbench section { gap: 0.75rem }
.workbench section > * { margin-block: 0 }

/* On a wide screen, the editor's map has a column of its own, and stays in sight beside the rules. */
@media (min-width: 60rem) {
  .workbench { grid-template-columns: minmax(0, 1fr) 23rem }
  .preview { --map-height: min(19rem, 45dvh); grid-area: 1 / 2 / span 2; position: sticky; top: calc(var(--look-bars) + 1rem) }
}

.tiles { display: grid; grid-template-columns: repeat(auto-fit, minmax(min(14rem, 100%), 1fr)); gap: 1rem }
.tile { display: grid; align-content: start; justify-content: start; gap: 0.25rem; padding: 1rem; border: 1px solid var(--border); border-radius: var(--radius); text-align: start }
button.tile:hover { border-color: var(--ring); background: var(--selected) }

/* These tables are read across and down at once, so on a phone they shrink and stay tables. */
:is(.rulebook, .suite, .remarks) :is(th, td), :is(.rulebook, .suite, .standings) th *, .compact .name { white-space: normal }
@media (max-width: 40rem) {
  .compact :is(th, td) { padding-inline: 0.25rem; font-size: 0.8125rem }
  .standings .person { flex-wrap: wrap; row-gap: 0 }
  .compact .avatar, .leaders tr > :is(:nth-child(3), :nth-child(4)) { display: none }
}

/* Whatever stands for one of a rulebook's answers sets --hue and --depth. */
.answer, .patch {
  --chroma: calc(0.07 + 0.03 * var(--depth));
  background: light-dark(oklch(calc(0.91 - 0.065 * var(--depth)) var(--chroma) var(--hue)), oklch(calc(0.37 + 0.065 * var(--depth)) var(--chroma) var(--hue)));
  color: light-dark(oklch(0.28 0.07 var(--hue)), oklch(0.97 0.02 var(--hue)));
}

.answer { display: inline-block; padding: 0.05rem 0.55rem; border-radius: 6px; font-weight: 600 }

.sign-in { width: 100%; max-width: 24rem; margin-inline: auto }
.signed-out { visibility: hidden }
.sign-in-again { width: 26rem; border: 0; background: none; box-shadow: none }
.sign-in-again[open] { display: grid; gap: 1rem }
.sign-in-again > .row { order: -1 }
.sign-in-again::backdrop { background: var(--background) }
fieldset[name=code] { display: contents }
