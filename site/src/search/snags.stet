// Says why the search gave up, and where.
import ../music/draft { Draft }
import ../music/pitch { Pitch }
import ./solver

pub type Cause =
  // A locked note is outside the singers' range.
  | out_of_range
  // Two locked notes meet at an interval that isn't allowed.
  | clash
  // These locked notes leave no choice for the notes that meet them.
  | boxed_in
  // These notes found no harmony, and unlocking them wouldn't help.
  | too_tight

// `notes` are the positions of those to blame.
pub data Snag { cause: Cause, notes: List<Int> } where notes.size > 0

// The snags that can be seen in the locks alone, without searching.
pub fn among_locks(tune: Draft, partners: [List<Int>]) -> List<Snag> {
  var found = List<Snag>()
  for i, note in tune.notes {
    if not note.is_locked() { continue }
    if not tune.dials.reaches(note.pitch) { found.push(Snag { cause: :out_of_range, notes: [i] }) }
    for j in partners[i] {
      other = tune.notes[j]
      if i < j and other.is_locked() and not tune.dials.allows(note.pitch, other.pitch) {
        found.push(Snag { cause: :clash, notes: [i, j] })
      }
    }
  }

  found
}

// Explains a knot that couldn't be solved. It lets go of each lock in turn, and blames only those
// without which the knot comes undone.
pub fn explain(tune: Draft, knot: [Int], partners: [List<Int>], choices: [List<Pitch>]) -> Snag {
  var loosened = choices.list(), blamed = List<Int>()
  for note in knot {
    if not tune.notes[note].is_locked() { continue }
    loosened[note].extend(tune.dials.scale())
    if solver.solve(knot, partners, loosened, tune.dials) is not none {
      loosened[note] = choices[note]
      blamed.push(note)
    }
  }

  if blamed.is_empty() { return Snag { cause: :too_tight, notes: knot.list() } }
  Snag { cause: :boxed_in, notes: blamed }
}
