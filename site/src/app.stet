import icons { Icon }
import widgets/tooltips
import ./panels/words { WordsPanel }
import ./score/engraving { Engraving }
import ./studio

view Page() {
  <main class="workshop">
    <hgroup class="masthead">
      <h1>"A Round for Us"</h1>
      <p>"Grow one tune that harmonizes with itself when you each start a few bars apart."</p>
    </hgroup>
    <section class="stage dark" aria-label="Score">
      <Toolbar/>
      <svg class="wheel" viewBox="-400 -400 800 800" role="group" aria-label="Circular score">
        <g class="score">
          <Engraving
            title={studio.current.title}
            tune={studio.tune}
            is_finished={studio.finished is not none}
          />
        </g>
      </svg>
    </section>
    <div class="left"><WordsPanel/></div>
    <tooltips.Tooltips/>
  </main>
}

view Toolbar() {
  <div class="toolbar">
    <button on.click={studio.regrow()}><Icon name={icons.sprout}/>"Regrow"</button>
    <button
      class="ghost icon"
      aria-label="Undo"
      data-tip="Undo"
      disabled={not studio.history.can_undo()}
      on.click={studio.step_back()}
    >
      <Icon name={icons.undo_2}/>
    </button>
    <button
      class="ghost icon"
      aria-label="Redo"
      data-tip="Redo"
      disabled={not studio.history.can_redo()}
      on.click={studio.step_forward()}
    >
      <Icon name={icons.redo_2}/>
    </button>
  </div>
}
