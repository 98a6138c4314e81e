// The dials for the shared range and for a singer's own, each of which has a slider and presets.
import widgets/range_slider { Range }
import ../music/dials { Dials }
import ../music/pitch { Pitch }
import ../studio

table Preset | label: Str | low: Pitch | high: Pitch {
  children   | "Children" | 60         | 74
  mixed      | "Mixed"    | 57         | 72
  deep       | "Deep"     | 45         | 62
}

live setting = studio.tune.dials

pub view SharedRange() {
  live range = Range { low: @setting.low, high: @setting.high }

  fn set(chosen: Range, is_passing: Bool = false) {
    (low, high) = (Pitch(chosen.low), Pitch(chosen.high))
    studio.turn(:range, it => it = Dials { ..it, low, high }, is_passing: is_passing)
  }

  <div class="dial range">
    <span>"Shared range"</span>
    <Slider whose="" range={@range} on.pass={set(value, is_passing: true)} on.let_go={set(@range)}/>
    <div class="segmented" role="group" aria-label="Usual ranges">
      <Presets whose="" pressed={@range} on.choose={set(value)}/>
    </div>
  </div>
}

// Until a singer has a range of their own, this shows the shared one.
pub view OwnRange(singer: Int) {
  live range = Range { low: @setting.voice(singer).low, high: @setting.voice(singer).high }
  live is_shared = @setting.voices[singer] is none
  live whose = " for singer {singer + 1}"

  fn set(chosen: Range, is_preset: Bool = false, is_passing: Bool = false) {
    studio.set_own_range(singer, Pitch(chosen.low), Pitch(chosen.high), is_preset, is_passing)
  }

  <div class="dial range own">
    <Slider
      whose={@whose}
      range={@range}
      on.pass={set(value, is_passing: true)}
      on.let_go={set(@range)}
    />
    <div class="segmented" role="group" aria-label="Usual ranges{@whose}">
      <button
        aria-label="Shared{@whose}"
        aria-pressed={@is_shared}
        on.click={studio.turn(:voice(singer), it => it.voices[singer] = none)}
      >
        "Shared"
      </button>
      <Presets
        whose={@whose}
        pressed={if @is_shared { none } else { some(@range) }}
        on.choose={set(value, is_preset: true)}
      />
    </div>
  </div>
}

// `whose` goes on the end of each label.
view Slider(whose: Str, range: Range, on.pass: Range, on.let_go) {
  var thumbs = range

  task follow_the_song {
    restart on range

    @thumbs = range
  }

  <range_slider.Slider
    aria-label="Range{whose}"
    low_label="Lowest note{whose}"
    high_label="Highest note{whose}"
    min={pitch.lowest}
    max={pitch.highest}
    value={edit @thumbs}
    on.input={on.pass(@thumbs)}
    on.change={on.let_go()}
    // A touch that's interrupted leaves the thumb where it is, but the browser reports no change.
    on.touchcancel={on.let_go()}
  />
  <output>"{@setting.key.spell(Pitch(range.low))}–{@setting.key.spell(Pitch(range.high))}"</output>
}

view Presets(whose: Str, pressed: Range?, on.choose: Range) {
  for preset in Preset.all {
    usual = Range { low: preset.low, high: preset.high }
    <button
      aria-label="{preset.label}{whose}"
      aria-pressed={pressed == usual}
      on.click={on.choose(usual)}
    >
      {preset.label}
    </button>
  }
}
