// Starts and stops the singing, and follows where it has got to.
import widgets/toasts
import ./music/pitch { Pitch }
import ./singing/speakers { Speakers }
import ./studio

pub var is_singing = false
pub var muted: List<Int> = []

// The tick that's being heard, while the choir sings.
pub var tick: F64? = none

// The note that each singer is on. A singer who hasn't come in has none.
pub live notes = notes_at(@tick)

pub fn toggle() {
  if @is_singing { return stop() }

  // This wakes the speakers during the click itself, which some browsers insist on.
  Speakers.rest()
  @is_singing = true
}

pub fn stop() {
  if @is_singing { Speakers.rest() }
  @is_singing = false
  @tick = none
}

pub fn toggle_muted(singer: Int) {
  if @muted.has(singer) { @muted.retain(other => other != singer) } else { @muted.push(singer) }
}

pub fn hum(hummed: Pitch) {
  if not @is_singing { Speakers.hum(hummed) }
}

fn notes_at(now: F64?) -> List<Int?> {
  round = studio.finished else return []
  whole = (now else return []).floor().to_int() else return []
  List.filled_by(round.draft.dials.singers, singer => round.sung_by(singer, whole))
}

task sing {
  run while @is_singing
  restart on studio.finished, @muted

  round = studio.finished else return stop()
  Speakers.sing(round.draft, @muted)
  loop {
    _ = await Window.next_frame()
    match Speakers.progress() {
      :silent => @tick = none
      :at(reached) => @tick = reached
      :broken => {
        toasts.show("This browser wouldn't start the sound.", kind: :error)
        return stop()
      }
    }
  }
}
