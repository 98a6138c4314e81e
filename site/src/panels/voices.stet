// The panel for each singer's name, and their own range and octave.
import widgets/tabs
import ../music/dials { Octave, Voice }
import ../studio
import ./choice { Choice }
import ./ranges { OwnRange }

live setting = studio.tune.dials

pub view VoicesPanel() {
  var chosen = 0
  live singer = min(@chosen, @setting.singers - 1)

  <section class="panel" aria-label="Voices">
    <header>
      <h2>"Voices"</h2>
      <tabs.Tabs
        id="voices"
        aria-label="Whose voice"
        items={@setting.everyone()}
        selected={@singer}
        on.select={@chosen = value}
      >
        view label(tab) {
          <span class="sr-only">"Singer "</span>
          <span class="singer-badge singer-{tab}">"{tab + 1}"</span>
        }
      </tabs.Tabs>
    </header>
    <tabs.Panel id="voices"><OneVoice key={@singer} singer={@singer}/></tabs.Panel>
    if not @setting.is_range_shared() {
      <p class="hint">"Everyone has their own range, so the shared one limits nobody."</p>
    }
  </section>
}

view OneVoice(singer: Int) {
  <div class="voice">
    <label class="dial">
      "Name"
      <input
        aria-label="Name of singer {singer + 1}"
        placeholder="Singer {singer + 1}"
        autocomplete="off"
        value={studio.current.names[singer]}
        on.input={studio.name_singer(singer, value)}
      />
    </label>
    <OwnRange singer={singer}/>
    if @setting.voices[singer] is some(own) {
      <Choice label="Octave">
        for octave in Octave.all {
          <button
            aria-label="{octave.label} for singer {singer + 1}"
            aria-pressed={own.octave == octave}
            on.click={studio.turn(:octave(singer), it => it.voices[singer] = Voice {
              ..own,
              octave,
            })}
          >
            {octave.label}
          </button>
        }
      </Choice>
    }
  </div>
}
