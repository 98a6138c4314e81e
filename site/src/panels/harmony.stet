// The panel for the intervals that the singers may form.
import ../music/pitch { Interval }
import ../studio

live setting = studio.tune.dials

pub view HarmonyPanel() {
  <section class="panel" aria-label="Harmony">
    <h2>"Harmony"</h2>
    <p class="hint">"On strong beats, voices meet only at these. Octaves count as unisons."</p>
    <div class="intervals">
      for interval in Interval.all {
        <label>
          <input
            type="checkbox"
            checked={@setting.allowed.has(interval)}
            on.change={allow(interval, checked)}
          />
          {interval.label}
        </label>
      }
    </div>
  </section>
}

fn allow(interval: Interval, is_allowed: Bool) {
  allowed =
    Interval.all.filter(it => if it == interval { is_allowed } else { @setting.allowed.has(it) })
  studio.turn(:intervals, it => it.allowed = allowed)
}
