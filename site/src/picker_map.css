.target { cursor: crosshair }
.chosen { outline: 2px solid var(--ring); background: var(--selected); pointer-events: none }
