/* The pins are inside the target, so that a click on one still chooses a square. */
.target { display: grid; grid-template: repeat(var(--rows), minmax(0, 1fr)) / repeat(var(--columns), minmax(0, 1fr)); cursor: crosshair }
.chosen { outline: 2px solid var(--ring); background: var(--selected); pointer-events: none }
