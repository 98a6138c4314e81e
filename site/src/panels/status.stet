// The line under the score, which says how the search went.
import ../studio
import ../trouble

pub view Status() {
  <div class="report" role="status">
    match studio.current.outcome {
      :found(_) => <p>
        <strong>"The parts agree on every strong beat, all the way round."</strong>
      </p>
      :stuck(stuck) => <p class="gave-up">
        <strong>{trouble.headline(stuck)}</strong> " {trouble.advice(stuck)}"
      </p>
    }
  </div>
}
