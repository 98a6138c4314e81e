/* It stays in sight while the family scrolls to the dials. */
.notice { position: fixed; top: 0.5rem; right: 0.5rem; z-index: 1; pointer-events: none }
.notice p { display: flex; align-items: center; gap: 0.5rem; margin: 0; padding: 0.35rem 0.9rem; border-radius: 2rem; background: var(--lamplight); color: #33281e; font-size: 0.85rem; font-weight: 700 }

@media print {
  .notice { display: none }
}
