// The panels of dials: who sings, which intervals they may form, and the tune's character.
import widgets/range_slider { Range }
import ../music/dials { Amount, Dials, Gap, Meter, Singers, Tempo }
import ../music/pitch { Home, Interval, Key, Pitch, Scale }
import ../studio

table Voices | label: Str | low: Pitch | high: Pitch {
  children   | "Children" | 60         | 74
  mixed      | "Mixed"    | 57         | 72
  deep       | "Deep"     | 45         | 62
}

live setting = studio.tune.dials

pub view SingersPanel() {
  <section class="panel" aria-label="Singers">
    <h2>"Singers"</h2>
    <Choice label="How many">
      for singers in 2..=dials.most_singers {
        <button
          aria-label="{singers} singers"
          aria-pressed={@setting.singers == singers}
          on.click={studio.turn(:singers, it => it.singers = Singers(singers))}
        >
          "{singers}"
        </button>
      }
    </Choice>
    <Choice label="Bars apart">
      for gap in 1..=4 {
        <button
          aria-label="{gap.with_noun("bar", "bars")} apart"
          aria-pressed={@setting.gap == gap}
          on.click={studio.turn(:gap, it => it.gap = Gap(gap))}
        >
          "{gap}"
        </button>
      }
    </Choice>
    if studio.tune.has_doubled_singers() {
      <p class="hint doubled">
        "Two singers would be on the same words. Try fewer singers, another gap or a longer verse."
      </p>
    }
    <VocalRange/>
  </section>
}

view VocalRange() {
  live reach = Range { low: @setting.low, high: @setting.high }
  var thumbs = @reach

  task follow_the_song {
    restart on @reach

    @thumbs = @reach
  }

  <div class="dial">
    <span>"Range"</span>
    <range_slider.Slider
      aria-label="Range"
      low_label="Lowest note"
      high_label="Highest note"
      min={pitch.lowest}
      max={pitch.highest}
      value={edit @thumbs}
      on.input={set_range(Pitch(@thumbs.low), Pitch(@thumbs.high), is_passing: true)}
      on.change={set_range(@setting.low, @setting.high)}
      // A touch that's interrupted leaves the thumb where it is, but the browser reports no change.
      on.touchcancel={set_range(@setting.low, @setting.high)}
    />
  </div>
  <div class="dial">
    <output>"{@setting.key.spell(@setting.low)}–{@setting.key.spell(@setting.high)}"</output>
    <div class="segmented" role="group" aria-label="Usual ranges">
      for voices in Voices.all {
        <button
          aria-pressed={@reach == Range { low: voices.low, high: voices.high }}
          on.click={set_range(voices.low, voices.high)}
        >
          {voices.label}
        </button>
      }
    </div>
  </div>
}

fn set_range(low: Pitch, high: Pitch, is_passing: Bool = false) {
  studio.turn(:range, it => it = Dials { ..it, low, high }, is_passing: is_passing)
}

pub view HarmonyPanel() {
  <section class="panel" aria-label="Harmony">
    <h2>"Harmony"</h2>
    <p class="hint">"On strong beats, voices meet only at these. Octaves count as unisons."</p>
    <div class="intervals">
      for interval in Interval.all {
        <label>
          <input
            type="checkbox"
            checked={@setting.allowed.has(interval)}
            on.change={allow(interval, checked)}
          />
          {interval.label}
        </label>
      }
    </div>
  </section>
}

fn allow(interval: Interval, is_allowed: Bool) {
  allowed =
    Interval.all.filter(it => if it == interval { is_allowed } else { @setting.allowed.has(it) })
  studio.turn(:intervals, it => it.allowed = allowed)
}

pub view TunePanel() {
  <section class="panel" aria-label="Tune">
    <h2>"Tune"</h2>
    <div class="dial">
      <span>"Key"</span>
      <div class="key">
        <select
          aria-label="Home note"
          value={@setting.key.home}
          on.change={studio.turn(:key, it => it.key.home = value)}
        >
          for home in Home.all {
            <option value={home.name}>{Key { ..@setting.key, home }.home_letter()}</option>
          }
        </select>
        <select
          aria-label="Scale"
          value={@setting.key.scale}
          on.change={studio.turn(:key, it => it.key.scale = value)}
        >
          for scale in Scale.all { <option value={scale.name}>{scale.name}</option> }
        </select>
      </div>
    </div>
    <Choice label="Time">
      for meter in Meter.all {
        <button
          data-tip={meter.feel}
          aria-pressed={@setting.meter == meter}
          on.click={studio.turn(:meter, it => it.meter = meter)}
        >
          {meter.label}
        </button>
      }
    </Choice>
    <label class="dial">
      "Leaps"
      <input
        type="range"
        min="0"
        max="4"
        value={@setting.leaps}
        on.input={studio.turn(:leaps, it => it.leaps = value)}
      />
    </label>
    <label class="dial">
      "Bounce"
      <input
        type="range"
        min="0"
        max="4"
        value={@setting.bounce}
        on.input={studio.turn(:bounce, it => it.bounce = value)}
      />
    </label>
    <label class="dial">
      "Tempo"
      <input
        type="range"
        min="60"
        max="160"
        step="4"
        value={@setting.tempo}
        on.input={studio.turn(:tempo, it => it.tempo = value)}
      />
    </label>
  </section>
}

view Choice(label: Str, children: view()) {
  <div class="dial">
    <span>{label}</span>
    <div class="segmented" role="group" aria-label={label}>children()</div>
  </div>
}
