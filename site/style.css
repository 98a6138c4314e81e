@import "stet/look";
@import "./score.css";

@palette { color: #1b6f66; gray: warm }

:root {
  --font-heading: "Iowan Old Style", Palatino, Georgia, "Liberation Serif", serif;
  --lamplight: #f6c667;
  --linen: light-dark(#fdfaf3, #1a1917);
  --stress: light-dark(#f6dfae, #5c4716);
}

/* On a phone everything is one column. With room, the words and the dials flank the score. */
.workshop {
  display: grid;
  grid-template: "masthead" "stage" "left" "right" / minmax(0, 1fr);
  background: var(--linen);
}

.masthead { grid-area: masthead; padding: 1.1rem 1.25rem }
.masthead h1 { font-size: 1.9rem; font-style: italic; color: var(--primary-text) }
.left { grid-area: left }
.right { grid-area: right }

.stage {
  grid-area: stage;
  display: flex;
  flex-direction: column;
  align-items: center;
  justify-content: space-between;
  gap: 0.75rem;
  padding: 0.9rem 0.75rem;
  background: radial-gradient(circle at 50% 48%, #25605a, #123330 75%);
  color: #f4eddc;
}

.toolbar { display: flex; flex-wrap: wrap; align-items: center; justify-content: center; gap: 0.4rem 0.3rem }
.stage button:not([role="menuitem"]) { border-radius: 2rem }
.stage button:not(.ghost, .primary, .plain, [role="menuitem"]) { background: #ffffff1f }
.stage button:not(.primary, .plain, :disabled):hover { background: #ffffff33 }

.panel { display: grid; grid-template-columns: minmax(0, 1fr); gap: 0.7rem; padding: 0.85rem 1.25rem; border-top: 1px solid var(--border) }
.panel > header { display: flex; align-items: center; justify-content: space-between }
.panel h2 { margin: 0; font: 700 1.3rem var(--font-heading) }
.panel p { margin: 0 }
.singer-badge { display: inline-grid; flex: none; place-content: center; width: 1.5rem; height: 1.5rem; border-radius: 50%; background: var(--singer); color: #fff; font-size: 0.8rem; font-weight: 700; print-color-adjust: exact }
.hint { color: var(--muted-foreground); font-size: 0.8rem }

/* A dial is a row of a panel, with its label and then its control. */
.dial {
  display: grid;
  grid-template-columns: 5.2rem minmax(0, 1fr);
  align-items: center;
  gap: 0.25rem;
  font-size: 0.85rem;
  font-weight: 500;
}

.dial > input { grid-column: 2; width: 100% }
.dial .segmented { display: flex; flex-wrap: nowrap; width: 100% }
.dial .segmented button { flex: 1 1 auto; min-width: 0; padding-inline: 0.2rem; font-size: 0.8rem }
.dial .segmented button[aria-pressed="true"] { background: var(--primary); color: var(--primary-foreground) }

@media screen and (min-width: 44rem) {
  .workshop { grid-template: "masthead masthead" "stage stage" "left right" / minmax(0, 1fr) minmax(0, 1fr) }
}

@media screen and (min-width: 73rem) {
  .workshop {
    height: 100dvh;
    grid-template: "masthead stage right" auto "left stage right" minmax(0, 1fr) / clamp(20rem, 26vw, 26rem) minmax(0, 1fr) clamp(18.5rem, 23vw, 23rem);
  }

  .left, .right, .stage { position: relative; overflow-y: auto }
}

@media print {
  .masthead, .left, .right, .toolbar, .below, .wheel > :not(.score) { display: none !important }
  .workshop, .stage { background: none; color: #33281e }
  .stage { padding-block: 0 }
  .stage .wheel { width: min(100%, 17.5cm); box-shadow: none }
  .stage:has(.directions) .wheel { width: min(100%, 15cm) }
}
