.halves { align-items: center; margin-block: 10vh 6vh }
.pitch { gap: 1rem }
h1 { font-size: clamp(2.25rem, 6vw, 3.75rem); line-height: 1.05 }
.muted { font-size: 1.125rem }

.specimen { display: flex; align-items: center; justify-self: start; gap: 0.6rem; padding: 0.6rem 1rem; border: 1px dashed var(--input); border-radius: var(--radius); background: var(--card); font-family: ui-monospace, monospace }
.specimen :global(svg), ins { color: var(--destructive); font-weight: 700; text-decoration: none }
