// The panel for how many sing, their gap and the range that they share.
import ../music/dials { Gap, Singers }
import ../studio
import ./choice { Choice }
import ./ranges { SharedRange }

live setting = studio.tune.dials

pub view SingersPanel() {
  <section class="panel" aria-label="Singers">
    <h2>"Singers"</h2>
    <Choice label="How many">
      for singers in 2..=dials.most_singers {
        <button
          aria-label="{singers} singers"
          aria-pressed={@setting.singers == singers}
          on.click={studio.turn(:singers, it => it.singers = Singers(singers))}
        >
          "{singers}"
        </button>
      }
    </Choice>
    <Choice label="Bars apart">
      for gap in 1..=4 {
        <button
          aria-label="{gap.with_noun("bar", "bars")} apart"
          aria-pressed={@setting.gap == gap}
          on.click={studio.turn(:gap, it => it.gap = Gap(gap))}
        >
          "{gap}"
        </button>
      }
    </Choice>
    if studio.tune.has_doubled_singers() {
      <p class="hint doubled">
        "Two singers would be on the same words. Try fewer singers, another gap or a longer verse."
      </p>
    }
    <SharedRange/>
  </section>
}
