/* The height is held, so that the score doesn't move when the words change. */
.below { display: grid; flex: none; align-content: center; gap: 0.4rem; width: 100%; min-height: 5.6rem }
.report { max-width: 44rem; margin-inline: auto; font-size: 0.85rem; line-height: 1.35; text-align: center }
.report p { margin: 0 }
.report p + p { margin-top: 0.25rem; opacity: 0.8 }
.gave-up { padding: 0.4rem 0.8rem; border-radius: 0.6rem; background: #ffe3dc; color: #7a1a10 }

.offer { column-gap: 0.6rem; color: var(--lamplight); font-size: 0.85rem; font-weight: 700; text-align: center }

.picked-note { min-width: 9rem; font: 700 1.1rem var(--font-heading); text-align: center }
.lock { min-width: 5.4rem }

@media (max-width: 34rem) {
  .picked-note { width: 100% }
}
