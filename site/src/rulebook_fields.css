.input-row { display: grid; grid-template-columns: minmax(0, 2fr) minmax(0, 1fr) minmax(0, 1fr) auto; gap: 0.75rem; align-items: start }
.remove { margin-top: 1.6rem }

.rule-row { display: flex; flex: 1; flex-wrap: wrap; align-items: start; gap: 0.5rem 1.5rem; min-width: 0; padding-block: 0.35rem 0.5rem }
.rule-number { min-width: 1.5rem }
.rule-answer { flex: 1 1 9rem }

.limits { display: grid; flex: 1 1 11rem; grid-template-columns: minmax(0, 1fr) auto minmax(0, 1fr); align-items: baseline; gap: 0 0.4rem; min-width: 0; margin: 0; padding: 0; border: 0 }
.limits legend { margin-bottom: 6px; padding: 0 }
.limits input { width: 100% }

/* Beside the map, a rule is tighter, so that three inputs still fit on a line. */
@media (min-width: 60rem) {
  .rule-row { column-gap: 0.75rem }
  .rule-answer { flex-basis: 7rem }
  .limits { flex-basis: 8.75rem; column-gap: 0.25rem }
  .limits input { padding-inline: 0.4rem 0.15rem }
}

.last-line { display: flex; flex-wrap: wrap; align-items: end; justify-content: space-between; gap: 1rem }
