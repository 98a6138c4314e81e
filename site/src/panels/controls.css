.dial {
  display: grid;
  grid-template-columns: 5.2rem minmax(0, 1fr);
  align-items: center;
  gap: 0.25rem;
  font-size: 0.85rem;
  font-weight: 500;
}

.dial input { grid-column: 2; width: 100% }
output { color: var(--muted-foreground) }

.segmented { display: flex; flex-wrap: nowrap; width: 100% }
.segmented button { flex: 1 1 auto; min-width: 0; padding-inline: 0.2rem; font-size: 0.8rem }
.segmented button[aria-pressed="true"] { background: var(--primary); color: var(--primary-foreground) }

.voice { display: grid; grid-template-columns: minmax(0, 1fr); gap: 0.7rem }
.range { row-gap: 0.7rem }

/* A singer has four presets, which need the whole row. */
.own output { order: -1 }
.own .segmented { grid-column: 1 / -1 }

.key { display: grid; grid-template-columns: 3.9rem minmax(0, 1fr); gap: 0.3rem }
.key select { width: 100%; min-width: 0; padding-left: 0.5rem; font-size: 0.85rem }

.intervals { display: grid; grid-template-columns: repeat(3, auto); gap: 0.35rem 0.3rem }
.intervals label { gap: 0.3rem; font-size: 0.8rem }

.moves { display: grid; grid-template-columns: 1fr 1fr; gap: 0.3rem }
.refusal { font-size: 0.8rem; scroll-margin: 0.7rem }
