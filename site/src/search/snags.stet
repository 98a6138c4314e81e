// Says why the search gave up, and where.
import ../music/draft { Draft }
import ../music/partners { Meeting, are_listed }
import ../music/pitch { Pitch }
import ./solver

pub type Cause =
  // A locked note is outside some singer's range.
  | out_of_range
  // Two locked notes meet at an interval that isn't allowed.
  | clash
  // These locked notes leave no choice for the notes that meet them.
  | boxed_in
  // These notes found no harmony, and unlocking them wouldn't help.
  | too_tight

// `notes` are the positions of those to blame.
pub data Snag { cause: Cause, notes: List<Int> } where notes.size > 0

pub spec fn is_out_of_range(tune: Draft, position: Int) -> Bool {
  note = tune.notes.get(position) else return false
  note.is_locked()
    and any singer in 0..tune.dials.singers { not tune.dials.can_sing(singer, note.pitch) }
}

pub spec fn locks_clash(tune: Draft, first: Int, second: Int) -> Bool {
  one = tune.notes.get(first) else return false
  other = tune.notes.get(second) else return false
  first < second and one.is_locked() and other.is_locked() and partners.clash(tune, first, second)
}

pub spec fn Snag.is_true_of(self, tune: Draft) -> Bool {
  opaque
  match @cause {
    :out_of_range => @notes.size == 1 and is_out_of_range(tune, @notes[0])
    :clash => @notes.size == 2 and locks_clash(tune, @notes[0], @notes[1])
    :boxed_in => every i in @notes { 0 <= i < tune.notes.size and tune.notes[i].is_locked() }
    :too_tight => every i in @notes { 0 <= i < tune.notes.size }
  }
}

// Whether every lock that breaks a rule is blamed.
pub spec fn cover_bad_locks(found: [Snag], tune: Draft) -> Bool {
  every i in 0..tune.notes.size { cover_note(found, tune, i) }
}

spec fn cover_note(found: [Snag], tune: Draft, i: Int) -> Bool {
  (not is_out_of_range(tune, i) or blame(found, i)) and every j in 0..tune.notes.size {
    if locks_clash(tune, i, j) { blame(found, i) and blame(found, j) }
  }
}

pub spec fn blame(found: [Snag], position: Int) -> Bool {
  any snag in found { snag.notes.has(position) }
}

// The snags that can be seen in the locks alone, without searching.
pub fn among_locks(tune: Draft, meetings: [List<Meeting>]) -> List<Snag> {
  proved require are_listed(tune, meetings)
  claim every snag in result {
    snag.cause is :out_of_range | :clash and snag.is_true_of(tune)
  }

  claim cover_bad_locks(result, tune)

  var found = List<Snag>()
  for i, note in tune.notes {
    invariant every done in 0..i { cover_note(found, tune, done) }

    if not note.is_locked() { continue }
    if not tune.dials.reaches(note.pitch) { found.push(Snag { cause: :out_of_range, notes: [i] }) }
    for j in i + 1..tune.notes.size {
      invariant every snag in found { snag.is_true_of(tune) }
      invariant every done in 0..j {
        if locks_clash(tune, i, done) { blame(found, i) and blame(found, done) }
      }

      if tune.notes[j].is_locked() and partners.is_clash(tune, meetings, i, j) {
        found.push(Snag { cause: :clash, notes: [i, j] })
      }
    }
  }

  found
}

// Explains a knot that couldn't be solved. It lets go of each lock in turn, and blames only those
// without which the knot comes undone.
pub fn explain(
  tune: Draft,
  knot: [Int],
  meetings: [List<Meeting>],
  choices: [List<Pitch>],
) -> Snag {
  claim result.is_true_of(tune) and every note in result.notes { knot.has(note) }

  var loosened = choices.list(), blamed = List<Int>()
  for note in knot {
    if not tune.notes[note].is_locked() { continue }
    loosened[note].extend(tune.dials.scale())
    if solver.solve(knot, meetings, loosened, tune.dials) is not none {
      loosened[note] = choices[note]
      blamed.push(note)
    }
  }

  if blamed.is_empty() { return Snag { cause: :too_tight, notes: knot.list() } }
  Snag { cause: :boxed_in, notes: blamed }
}
