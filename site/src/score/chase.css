.chase { pointer-events: none }
.hub { fill: #fbf4e4 }
.hand { stroke: var(--singer); stroke-width: 2.5; opacity: 0.75 }
.glow { fill: var(--singer); fill-opacity: 0.12; stroke: var(--singer); stroke-width: 4 }

.word { fill: var(--singer); font-family: var(--font-heading); font-weight: 700 }
.name { fill: var(--singer); font-family: var(--font-heading) }
.waiting { font-size: 22px; font-style: italic; font-weight: 400 }

.number-badge circle { fill: var(--singer); stroke: var(--singer); stroke-width: 2 }
.number-badge text { fill: #fff; font-size: 17px; font-weight: 700; text-anchor: middle }
.silent .number-badge circle { fill: #fff }
.silent .number-badge text { fill: var(--singer) }
