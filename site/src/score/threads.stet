// Draws a thread from the picked note to each one that it meets on a strong beat, and rings the
// locks that the search blames.
import ../picking
import ../studio
import ./layout { Layout }

pub view Threads(places: Layout) {
  live notes = studio.tune.notes

  if picking.picked is some(picked) and studio.finished is not none {
    for other in picking.met {
      (from, to) = (places.head_point(@notes[picked]), places.head_point(@notes[other]))
      <path class="thread" d="M {from.pair()} L {to.pair()}"/>
      <circle class="met" r={places.head + 4.0} transform="translate({to.pair()})"/>
    }
  }
  if studio.current.outcome is :stuck(stuck) {
    for note in studio.locks {
      if not stuck.snags.any(snag => snag.cause != :too_tight and snag.notes.has(note)) { continue }
      <circle
        class="blamed"
        r={places.head + 9.0}
        transform="translate({places.head_point(@notes[note]).pair()})"
      />
    }
  }
}
