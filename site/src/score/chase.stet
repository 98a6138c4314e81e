// Shows the singers chasing one another round the score, with their words in the middle.
import ../player
import ../studio
import ./layout { Layout, hub, move_to, spoke, staff_inner, staff_outer }
import ./widths { likely_ems }

const row_height = 52.0

pub view Chase(places: Layout, tick: F64) {
  live tune = studio.tune

  <g class="chase">
    <circle class="hub" r={hub - 2.0}/>
    for singer, position in player.notes key singer {
      row = row_height * (F64(singer) - F64(player.notes.size - 1) / 2.0)
      name = studio.current.name_of(singer)

      // A name stands over its singer's word, which is then smaller and lower.
      (largest, drop) = if name is none { (38.0, 0.0) } else { (26.0, 9.0) }
      <g class="singer-{singer}" class.silent={player.muted.has(singer)}>
        <Badge singer={singer} transform="translate(-92 {row})"/>
        if name is some(shown) {
          <text class="name" x="-64" y={row - 9.0} font-size={min(18.0, 150.0 / likely_ems(shown))}>
            {shown}
          </text>
        }
        if position is some(note) {
          angle = places.angle(tick - F64(@tune.dials.ticks_behind(singer)))
          lyric = @tune.verse.syllables[note].lyric()
          <path class="hand" d={spoke(angle, staff_inner, staff_outer)}/>
          <Badge singer={singer} transform={move_to(angle, (hub + staff_inner) / 2.0)}/>
          <circle
            class="glow"
            r={places.head + 7.0}
            transform="translate({places.head_point(@tune.notes[note]).pair()})"
          />
          <text
            class="word"
            x="-64"
            y={row + 11.0 + drop}
            font-size={min(largest, 195.0 / likely_ems(lyric))}
          >
            {lyric}
          </text>
        } else {
          <text class="word waiting" x="-64" y={row + 7.0 + drop}>{countdown(singer, tick)}</text>
        }
      </g>
    }
  </g>
}

view Badge(singer: Int, transform: Str) {
  <g class="number-badge" transform={transform}>
    <circle r="15"/>
    <text y="6">"{singer + 1}"</text>
  </g>
}

fn countdown(singer: Int, tick: F64) -> Text {
  setting = studio.tune.dials
  bars = ((F64(setting.ticks_behind(singer)) - max(tick, 0.0)) / F64(setting.bar_ticks())).ceil()
  if bars <= 1.0 { "get ready…" } else { "in {bars.to_fixed(0)} bars" }
}
