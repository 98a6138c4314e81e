.dial.range { row-gap: 0.7rem }
output { color: var(--muted-foreground) }

/* A singer has four presets, which need the whole row. */
.own output { order: -1 }
.own .segmented { grid-column: 1 / -1 }
