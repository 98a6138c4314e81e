textarea { font-size: 0.9rem; line-height: 1.55 }

.syllables { display: grid; gap: 0.6rem; font-family: var(--font-heading) }
.syllables > div { display: flex; flex-wrap: wrap; row-gap: 0.2rem }

.syllable {
  position: relative;
  margin-right: 0.25rem;
  padding: 0.3rem 0.3rem;
  border-radius: 0.4rem;
  background: var(--muted);
  font-size: 0.95rem;
}

.syllable:hover { outline: 1px solid var(--primary) }
.syllable[aria-pressed="true"] { background: var(--stress); font-weight: 700 }

/* The syllables of one word look like the parts of one tile. */
.joined { margin-right: 1px; border-start-end-radius: 0; border-end-end-radius: 0 }
.joined + .syllable { border-start-start-radius: 0; border-end-start-radius: 0 }

/* Each singer's color follows the words as they're sung. */
.marker { position: absolute; inset: -2px; z-index: 1; border: 3px solid var(--singer); border-radius: 0.5rem }
