import icons { Icon }
import widgets/tooltips
import ./panels/controls { HarmonyPanel, SingersPanel, TunePanel }
import ./panels/status { Status }
import ./panels/words { WordsPanel }
import ./score/wheel { Wheel }
import ./studio

view Page() {
  <main class="workshop">
    <hgroup class="masthead">
      <h1>"A Round for Us"</h1>
      <p>"Grow one tune that harmonizes with itself when you each start a few bars apart."</p>
    </hgroup>
    <section class="stage dark" aria-label="Score">
      <Toolbar/>
      <Wheel/>
      <Status/>
    </section>
    <div class="left"><WordsPanel/></div>
    <div class="right"><SingersPanel/><HarmonyPanel/><TunePanel/></div>
    <tooltips.Tooltips/>
  </main>
}

view Toolbar() {
  <div class="toolbar">
    <button disabled={studio.locks.size == studio.tune.notes.size} on.click={studio.regrow()}>
      <Icon name={icons.sprout}/>"Regrow"
    </button>
    <button
      class="ghost icon"
      aria-label="Unlock all"
      data-tip="Unlock all"
      disabled={studio.locks.is_empty()}
      on.click={studio.toggle_locks(studio.locks)}
    >
      <Icon name={icons.lock_open}/>
    </button>
    <button
      class="ghost icon"
      aria-label="Undo"
      data-tip="Undo"
      disabled={not studio.history.can_undo()}
      on.click={studio.step_back()}
    >
      <Icon name={icons.undo_2}/>
    </button>
    <button
      class="ghost icon"
      aria-label="Redo"
      data-tip="Redo"
      disabled={not studio.history.can_redo()}
      on.click={studio.step_forward()}
    >
      <Icon name={icons.redo_2}/>
    </button>
  </div>
}
