// The panel for the tune's key, time and character.
import ../music/dials { Meter }
import ../music/pitch { Home, Key, Scale }
import ../studio
import ./choice { Choice }
import ./moves { MoveTune }

live setting = studio.tune.dials

pub view TunePanel() {
  <section class="panel" aria-label="Tune">
    <h2>"Tune"</h2>
    <div class="dial">
      <span>"Key"</span>
      <div class="key">
        <select
          aria-label="Home note"
          value={@setting.key.home}
          on.change={studio.turn(:key, it => it.key.home = value)}
        >
          for home in Home.all {
            <option value={home.name}>{Key { ..@setting.key, home }.home_letter()}</option>
          }
        </select>
        <select
          aria-label="Scale"
          value={@setting.key.scale}
          on.change={studio.turn(:key, it => it.key.scale = value)}
        >
          for scale in Scale.all { <option value={scale.name}>{scale.name}</option> }
        </select>
      </div>
    </div>
    <MoveTune/>
    <Choice label="Time">
      for meter in Meter.all {
        <button
          data-tip={meter.feel}
          aria-pressed={@setting.meter == meter}
          on.click={studio.turn(:meter, it => it.meter = meter)}
        >
          {meter.label}
        </button>
      }
    </Choice>
    <label class="dial">
      "Leaps"
      <input
        type="range"
        min="0"
        max="4"
        value={@setting.leaps}
        on.input={studio.turn(:leaps, it => it.leaps = value)}
      />
    </label>
    <label class="dial">
      "Bounce"
      <input
        type="range"
        min="0"
        max="4"
        value={@setting.bounce}
        on.input={studio.turn(:bounce, it => it.bounce = value)}
      />
    </label>
    <label class="dial">
      "Tempo"
      <input
        type="range"
        min="60"
        max="160"
        step="4"
        value={@setting.tempo}
        on.input={studio.turn(:tempo, it => it.tempo = value)}
      />
    </label>
  </section>
}
