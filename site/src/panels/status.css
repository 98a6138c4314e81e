/* The height is held, so that the score doesn't move when the words change. */
.report { display: grid; place-content: center; gap: 0.3rem; min-height: 5.2rem; max-width: 42rem; font-size: 0.85rem; text-align: center }
.gave-up { padding: 0.5rem 0.9rem; border-radius: 0.6rem; background: #ffe3dc; color: #7a1a10 }
