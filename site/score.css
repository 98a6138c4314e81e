/* The circular score. A downloaded score carries this sheet, so it uses nothing from the page's. */
.score { font-family: "Iowan Old Style", Palatino, Georgia, "Liberation Serif", serif; text-anchor: middle; fill: #33281e }
.score .paper { fill: #fbf4e4; stroke: #d9c9a6; stroke-width: 2 }
.score .band { fill: none; stroke: #fffdf6 }
.score .staff-line { fill: none; stroke: #d9c9a6 }
.score .beat-line { stroke: #cdbb94; stroke-dasharray: 2 5 }
.score .bar-line { fill: none; stroke: #9c8763; stroke-width: 1.3 }
.score .bar-line.first { stroke: #33281e; stroke-width: 4 }
.score .bar-number, .score .legend { fill: #6d5b40 }
.score .legend { font-size: 18px }
.score .title { font-style: italic; font-weight: 700 }
/* Otherwise a small score's words are rounded to whole pixels, and outgrow their room. */
.score .lyric { text-rendering: geometricPrecision }
.score .stressed { font-weight: 700 }
.score .seed { fill: #bfae8a }

/* Each letter has a color, as on a child's xylophone. */
.letter-0 { --tint: #f4978a }
.letter-1 { --tint: #f7b772 }
.letter-2 { --tint: #efd566 }
.letter-3 { --tint: #a9d283 }
.letter-4 { --tint: #7fcfc4 }
.letter-5 { --tint: #97b8ee }
.letter-6 { --tint: #cfa6e3 }

.note, .entry { font-family: system-ui, "Liberation Sans", sans-serif; font-weight: 700 }
.note .tail { fill: none; stroke: var(--tint); stroke-linecap: round; opacity: 0.6 }
.note circle { fill: var(--tint); stroke: #fffdf6; stroke-width: 1.5 }

.singer-0 { --singer: #b4531f }
.singer-1 { --singer: #1b7a6e }
.singer-2 { --singer: #6f4fb3 }
.singer-3 { --singer: #2563b0 }
.entry circle { fill: var(--singer); stroke: #fbf4e4; stroke-width: 2 }
.entry text { fill: #fff; font-size: 16px }
