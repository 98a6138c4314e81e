import ./score/engraving { Engraving }
import ./studio

view Page() {
  <main class="stage">
    <svg class="wheel" viewBox="-400 -400 800 800" role="group" aria-label="Circular score">
      <g class="score">
        <Engraving
          title={studio.title}
          tune={studio.tune}
          is_finished={studio.outcome is :found(_)}
        />
      </g>
    </svg>
    <button on.click={studio.regrow()}>"Regrow"</button>
  </main>
}
