// The buttons that move the whole tune.
import icons { Icon }
import ../studio

// A refusal shows here and not in a toast, which would cover these buttons.
pub view MoveTune() {
  var refusal: Text? = none

  task forget_refusal {
    restart on studio.current

    @refusal = none
  }

  fn move(semitones: Int) {
    @refusal = studio.move_tune(semitones)
    if @refusal is not none { Window.scroll_into_view("refusal") }
  }

  <div class="moves">
    <button class="small" disabled={studio.finished is none} on.click={move(-1)}>
      <Icon name={icons.arrow_down}/>"Tune down"
    </button>
    <button class="small" disabled={studio.finished is none} on.click={move(1)}>
      <Icon name={icons.arrow_up}/>"Tune up"
    </button>
  </div>
  if @refusal is some(reason) {
    <p id="refusal" class="alert warning refusal" role="alert">{reason}</p>
  }
}
