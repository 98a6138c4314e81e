.wheel {
  display: block;
  flex: none;
  width: min(100%, max(24rem, 100dvh - 11.5rem));
  border-radius: 50%;
  box-shadow: 0 0.6rem 2.5rem #0007;
  user-select: none;
}

/* The list of singers and the directions take their room from the score. */
@media screen {
  .wheel:has(+ :global(.roster)) { width: min(100%, max(24rem, 100dvh - 14rem)) }
  .wheel:has(+ :global(.directions)) { width: min(100%, max(24rem, 100dvh - 16rem)) }
  .wheel:has(+ :global(.roster) + :global(.directions)) { width: min(100%, max(24rem, 100dvh - 18.5rem)) }
}

.trouble { fill: #d92d2024; stroke: #c4281c; stroke-width: 2.5; pointer-events: none }

/* Locks belong to the workshop, so they don't show on paper or in a downloaded score. */
@media screen {
  .wheel :global(.locked circle) { fill: #33281e; stroke: var(--tint); stroke-width: 2.5 }
  .wheel :global(.locked text) { fill: #fff }
}

@media (prefers-reduced-motion: no-preference) {
  .wheel :global(.head), .wheel :global(.tail), .wheel :global(.lyric) { transition: transform 0.25s, d 0.25s }
}
