// The score as it would be printed, with nothing to click. Its styles are in site/score.css.
import unicode/wrapping
import ../music/draft { Draft, Note }
import ../music/pitch { Key }
import ../search/outcome { Outcome }
import ./layout { Layout, hub, move_to, spoke, staff_inner, staff_outer }
import ./lettering { Lettering, number_radius }
import ./widths { likely_ems }

pub view Engraving(title: Str, outcome: Outcome, labels: Lettering) {
  live places = Layout(outcome.tune())

  tune = outcome.tune()

  <circle class="paper" r={labels.rim - 2.0}/>
  <Staff tune={tune} places={@places}/>
  <Words tune={tune} labels={labels}/>
  for i, note in tune.notes key i {
    if outcome.shown_pitch(i) is not none {
      <NoteMark note={note} in_key={tune.dials.key} places={@places}/>
    } else {
      <circle
        class="seed"
        r="4"
        transform={move_to(@places.head_angle(note), layout.staff_middle)}
      />
    }
  }
  <Numbers labels={labels}/>
  <Heading title={title} tune={tune} is_finished={outcome is :found(_)}/>
}

view Staff(tune: Draft, places: Layout) {
  <circle class="band" r={layout.staff_middle} stroke-width={staff_outer - staff_inner}/>
  for i, radius in places.staff_lines() key i { <circle class="staff-line" r={radius}/> }
  <circle class="bar-line" r={staff_outer}/>
  <circle class="bar-line" r={staff_inner}/>
  <circle class="staff-line" r={hub}/>
  for bar in 0..tune.bars {
    middle = (places.bar_angle(bar) + places.bar_angle(bar + 1)) / 2.0
    <path
      class="bar-line"
      class.first={bar == 0}
      d={spoke(places.bar_angle(bar), hub, staff_outer)}
    />
    if tune.dials.meter.feet == 2 {
      <path class="beat-line" d={spoke(middle, staff_inner, staff_outer)}/>
    }
    <text
      class="bar-number"
      y="5"
      font-size={min(15.0, 600.0 / F64(tune.bars))}
      transform={move_to(middle, (hub + staff_inner) / 2.0)}
    >
      "{bar + 1}"
    </text>
  }
}

view Words(tune: Draft, labels: Lettering) {
  <g
    font-size={labels.font_size}
    text-anchor={if labels.points_outward { "start" } else { "middle" }}
  >
    for i, syllable in tune.verse.syllables key i {
      baseline = labels.baseline(i)
      <text
        class="lyric"
        class.stressed={syllable.is_stressed}
        x={baseline.x.to_fixed(1)}
        y={baseline.y.to_fixed(1)}
        transform="rotate({baseline.turn.to_fixed(2)})"
      >
        {syllable.lyric()}
      </text>
    }
  </g>
}

view NoteMark(note: Note, in_key: Key, places: Layout) {
  live letter = in_key.letter(note.pitch)
  live font_size = if @letter.size == 1 { places.letter_size() } else { places.head * 0.95 }

  <g
    class="note letter-{in_key.staff_step(note.pitch).floor_mod(7)}"
    class.locked={note.is_locked()}
  >
    <path class="tail" d={places.tail(note)} stroke-width={places.head * 0.8}/>
    <g class="head" transform="translate({places.head_point(note).pair()})">
      <circle r={places.head}/>
      <text y={@font_size * 0.36} font-size={@font_size}>{@letter}</text>
    </g>
  </g>
}

// A singer's entry is the colored number that marks where they come in.
view Numbers(labels: Lettering) {
  for singer, patch in labels.numbers key singer {
    <g class="entry singer-{singer}" transform={move_to(patch.angle, patch.inner + number_radius)}>
      <circle r={number_radius}/>
      <text y="5.5">"{singer + 1}"</text>
    </g>
  }
}

view Heading(title: Str, tune: Draft, is_finished: Bool) {
  live setting = tune.dials
  live rows = wrapping.at_spaces(title, max(7.0, 0.62 * likely_ems(title)), likely_ems)
  live font_size = min(36.0, 250.0 / (@rows.map(row => likely_ems(row)).max() else 1.0))

  for i, row in @rows key i {
    <text
      class="title"
      y={-14.0 - 1.1 * @font_size * F64(@rows.size - 1 - i)}
      font-size={@font_size}
    >
      {row}
    </text>
  }
  <path class="bar-line" d="M -30 10 H 30"/>
  <text class="legend" y="42">
    "{@setting.singers} singers, {@setting.gap.with_noun("bar", "bars")} apart"
  </text>
  <text class="legend" y="66">
    "{@setting.key.label()} · {@setting.meter.label} · ♩ = {@setting.tempo}"
  </text>
  if is_finished {
    <text class="legend" y="90">"Start on {@setting.key.spell(tune.notes[0].pitch)}"</text>
  }
}
