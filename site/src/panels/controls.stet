// The panels of dials: who sings and in what voice, which intervals they may form, and the tune's
// character.
import icons { Icon }
import widgets/range_slider { Range }
import widgets/tabs
import ../music/dials { Amount, Dials, Gap, Meter, Octave, Singers, Tempo, Voice }
import ../music/pitch { Home, Interval, Key, Pitch, Scale }
import ../studio

table Preset | label: Str | low: Pitch | high: Pitch {
  children   | "Children" | 60         | 74
  mixed      | "Mixed"    | 57         | 72
  deep       | "Deep"     | 45         | 62
}

live setting = studio.tune.dials

pub view SingersPanel() {
  <section class="panel" aria-label="Singers">
    <h2>"Singers"</h2>
    <Choice label="How many">
      for singers in 2..=dials.most_singers {
        <button
          aria-label="{singers} singers"
          aria-pressed={@setting.singers == singers}
          on.click={studio.turn(:singers, it => it.singers = Singers(singers))}
        >
          "{singers}"
        </button>
      }
    </Choice>
    <Choice label="Bars apart">
      for gap in 1..=4 {
        <button
          aria-label="{gap.with_noun("bar", "bars")} apart"
          aria-pressed={@setting.gap == gap}
          on.click={studio.turn(:gap, it => it.gap = Gap(gap))}
        >
          "{gap}"
        </button>
      }
    </Choice>
    if studio.tune.has_doubled_singers() {
      <p class="hint doubled">
        "Two singers would be on the same words. Try fewer singers, another gap or a longer verse."
      </p>
    }
    <VocalRange singer={none}/>
  </section>
}

pub view VoicesPanel() {
  var chosen = 0
  live singer = min(@chosen, @setting.singers - 1)

  <section class="panel" aria-label="Voices">
    <header>
      <h2>"Voices"</h2>
      <tabs.Tabs
        id="voices"
        aria-label="Whose voice"
        items={@setting.everyone()}
        selected={@singer}
        on.select={@chosen = value}
      >
        view label(tab) {
          <span class="sr-only">"Singer "</span>
          <span class="singer-badge singer-{tab}">"{tab + 1}"</span>
        }
      </tabs.Tabs>
    </header>
    <tabs.Panel id="voices"><OneVoice key={@singer} singer={@singer}/></tabs.Panel>
    if not @setting.is_range_shared() {
      <p class="hint">"Everyone has their own range, so the shared one limits nobody."</p>
    }
  </section>
}

view OneVoice(singer: Int) {
  <div class="voice">
    <label class="dial">
      "Name"
      <input
        aria-label="Name of singer {singer + 1}"
        placeholder="Singer {singer + 1}"
        autocomplete="off"
        value={studio.current.names[singer]}
        on.input={studio.name_singer(singer, value)}
      />
    </label>
    <VocalRange singer={singer}/>
    if @setting.voices[singer] is some(own) {
      <Choice label="Octave">
        for octave in Octave.all {
          <button
            aria-label="{octave.label} for singer {singer + 1}"
            aria-pressed={own.octave == octave}
            on.click={studio.turn(:octave(singer), it => it.voices[singer] = Voice {
              ..own,
              octave,
            })}
          >
            {octave.label}
          </button>
        }
      </Choice>
    }
  </div>
}

// The range of one singer, or with none, the shared range.
view VocalRange(singer: Int?) {
  live reach = if singer is some(one) {
    Range { low: @setting.voice(one).low, high: @setting.voice(one).high }
  } else {
    Range { low: @setting.low, high: @setting.high }
  }

  live is_shared = singer is some(one) and @setting.voices[one] is none
  live whose = if singer is some(one) { " for singer {one + 1}" } else { "" }
  var thumbs = @reach

  task follow_the_song {
    restart on @reach

    @thumbs = @reach
  }

  fn set_range(chosen: Range, is_preset: Bool = false, is_passing: Bool = false) {
    (low, high) = (Pitch(chosen.low), Pitch(chosen.high))
    match singer {
      some(one) => studio.set_own_range(one, low, high, is_preset, is_passing)
      none => studio.turn(:range, it => it = Dials { ..it, low, high }, is_passing: is_passing)
    }
  }

  <div class="dial range" class.own={singer is not none}>
    if singer is none { <span>"Shared range"</span> }
    <range_slider.Slider
      aria-label="Range{@whose}"
      low_label="Lowest note{@whose}"
      high_label="Highest note{@whose}"
      min={pitch.lowest}
      max={pitch.highest}
      value={edit @thumbs}
      on.input={set_range(@thumbs, is_passing: true)}
      on.change={set_range(@reach)}
      // A touch that's interrupted leaves the thumb where it is, but the browser reports no change.
      on.touchcancel={set_range(@reach)}
    />
    <output>
      "{@setting.key.spell(Pitch(@reach.low))}–{@setting.key.spell(Pitch(@reach.high))}"
    </output>
    <div class="segmented" role="group" aria-label="Usual ranges{@whose}">
      if singer is some(one) {
        <button
          aria-label="Shared{@whose}"
          aria-pressed={@is_shared}
          on.click={studio.turn(:voice(one), it => it.voices[one] = none)}
        >
          "Shared"
        </button>
      }
      for preset in Preset.all {
        usual = Range { low: preset.low, high: preset.high }
        <button
          aria-label="{preset.label}{@whose}"
          aria-pressed={@reach == usual and not @is_shared}
          on.click={set_range(usual, is_preset: true)}
        >
          {preset.label}
        </button>
      }
    </div>
  </div>
}

pub view HarmonyPanel() {
  <section class="panel" aria-label="Harmony">
    <h2>"Harmony"</h2>
    <p class="hint">"On strong beats, voices meet only at these. Octaves count as unisons."</p>
    <div class="intervals">
      for interval in Interval.all {
        <label>
          <input
            type="checkbox"
            checked={@setting.allowed.has(interval)}
            on.change={allow(interval, checked)}
          />
          {interval.label}
        </label>
      }
    </div>
  </section>
}

fn allow(interval: Interval, is_allowed: Bool) {
  allowed =
    Interval.all.filter(it => if it == interval { is_allowed } else { @setting.allowed.has(it) })
  studio.turn(:intervals, it => it.allowed = allowed)
}

pub view TunePanel() {
  <section class="panel" aria-label="Tune">
    <h2>"Tune"</h2>
    <div class="dial">
      <span>"Key"</span>
      <div class="key">
        <select
          aria-label="Home note"
          value={@setting.key.home}
          on.change={studio.turn(:key, it => it.key.home = value)}
        >
          for home in Home.all {
            <option value={home.name}>{Key { ..@setting.key, home }.home_letter()}</option>
          }
        </select>
        <select
          aria-label="Scale"
          value={@setting.key.scale}
          on.change={studio.turn(:key, it => it.key.scale = value)}
        >
          for scale in Scale.all { <option value={scale.name}>{scale.name}</option> }
        </select>
      </div>
    </div>
    <MoveTune/>
    <Choice label="Time">
      for meter in Meter.all {
        <button
          data-tip={meter.feel}
          aria-pressed={@setting.meter == meter}
          on.click={studio.turn(:meter, it => it.meter = meter)}
        >
          {meter.label}
        </button>
      }
    </Choice>
    <label class="dial">
      "Leaps"
      <input
        type="range"
        min="0"
        max="4"
        value={@setting.leaps}
        on.input={studio.turn(:leaps, it => it.leaps = value)}
      />
    </label>
    <label class="dial">
      "Bounce"
      <input
        type="range"
        min="0"
        max="4"
        value={@setting.bounce}
        on.input={studio.turn(:bounce, it => it.bounce = value)}
      />
    </label>
    <label class="dial">
      "Tempo"
      <input
        type="range"
        min="60"
        max="160"
        step="4"
        value={@setting.tempo}
        on.input={studio.turn(:tempo, it => it.tempo = value)}
      />
    </label>
  </section>
}

// A refusal shows here and not in a toast, which would cover these buttons.
view MoveTune() {
  var refusal: Text? = none

  task forget_refusal {
    restart on studio.current

    @refusal = none
  }

  fn move(semitones: Int) {
    @refusal = studio.move_tune(semitones)
    if @refusal is not none { Window.scroll_into_view("refusal") }
  }

  <div class="moves">
    <button class="small" disabled={studio.finished is none} on.click={move(-1)}>
      <Icon name={icons.arrow_down}/>"Tune down"
    </button>
    <button class="small" disabled={studio.finished is none} on.click={move(1)}>
      <Icon name={icons.arrow_up}/>"Tune up"
    </button>
  </div>
  if @refusal is some(reason) {
    <p id="refusal" class="alert warning refusal" role="alert">{reason}</p>
  }
}

view Choice(label: Str, children: view()) {
  <div class="dial">
    <span>{label}</span>
    <div class="segmented" role="group" aria-label={label}>children()</div>
  </div>
}
