// Grows a draft into a round. The search only proposes pitches, and the two proved steps at the end
// see that the locks are kept and the rules are met.
import random { Rng }
import ../music/draft { Draft, Note }
import ../music/partners { Meeting }
import ../music/pitch { Pitch }
import ../music/rhythm { lengths_of, starts_of }
import ../music/round { Round }
import ./outcome { Outcome, Stuck }
import ./polish { polish }
import ./snags { Snag }
import ./solver
import ./taste { Taste }

type Proposal = pitches(List<Pitch>) | gave_up(List<Snag>)

// The same notes are locked in both lists, at the same pitches.
pub spec fn keeps_locks(before: [Note], after: [Note]) -> Bool {
  before.size == after.size and every i, note in before { keeps_lock(note, after[i]) }
}

pub spec fn keeps_lock(before: Note, after: Note) -> Bool {
  if before.is_locked() {
    after.is_locked() and after.pitch == before.pitch
  } else {
    not after.is_locked()
  }
}

// Each locked note starts at the same time and lasts as long, in a circle of as many bars.
pub spec fn keeps_locked_rhythm(before: Draft, after: Draft) -> Bool {
  before.bars == after.bars
    and before.notes.size == after.notes.size
    and every i, note in before.notes { not note.is_locked() or after.notes[i].has_time_of(note) }
}

// So does every other note.
pub spec fn keeps_rhythm(before: Draft, after: Draft) -> Bool {
  before.bars == after.bars
    and starts_of(before.notes) == starts_of(after.notes)
    and lengths_of(before.notes) == lengths_of(after.notes)
}

pub fn grow(tune: Draft, edit rng: Rng) -> Outcome {
  claim result.tune().verse == tune.verse and result.tune().dials == tune.dials
  claim keeps_locks(tune.notes, result.tune().notes)
  claim keeps_rhythm(tune, result.tune())
  claim if rhythm.is_laid_out(tune) { result.is_well_made() }

  match search(tune, edit rng) {
    :gave_up(found) => :stuck(Stuck(tune, found))
    :pitches(pitches) =>
      :found(Round.of(plant(tune, pitches)) else panic("the search broke a rule"))
  }
}

fn plant(tune: Draft, pitches: [Pitch]) -> Draft {
  notes = List.filled_by(tune.notes.size, i => {
    note = tune.notes[i]
    if note.is_locked() { note } else { Note { ..note, pitch: pitches[i], standing: :grown } }
  })

  Draft { ..tune, notes }
}

fn search(tune: Draft, edit rng: Rng) -> Proposal {
  claim if result is :gave_up(found) { outcome.explains(found, tune) }

  meetings = partners.strong(tune)
  judge = Taste(tune, edit rng)
  choices = tune.positions().map(note => choices_for(tune, note, judge))
  var (pitches, found) = solve_knots(tune, meetings, choices)
  if not found.is_empty() { return :gave_up(found) }
  polish(edit pitches, tune, meetings, judge, edit rng)
  :pitches(pitches)
}

// Returns the pitches that it found, and the snags that stopped it from finding the rest.
fn solve_knots(
  tune: Draft,
  meetings: [List<Meeting>],
  choices: [List<Pitch>],
) -> (List<Pitch>, List<Snag>) {
  proved require partners.are_listed(tune, meetings)
  claim outcome.explains(result.1, tune)

  // Apart from locks that break a rule, only the notes of a knot that wasn't solved are blamed.
  claim every snag in result.1 { is_earned(snag, tune, meetings, choices) }

  lock_snags = snags.among_locks(tune, meetings)
  var pitches = tune.notes.map(note => note.pitch), found = lock_snags
  for knot in solver.knots(meetings) {
    invariant every snag in found { snag.is_true_of(tune) }

    if lock_snags.any(snag => knot.has(snag.notes[0])) { continue }
    match solver.solve(knot, meetings, choices, tune.dials) {
      some(solved) => for i, note in knot { pitches[note] = solved[i] }
      none => found.push(snags.explain(tune, knot, meetings, choices))
    }
  }

  (pitches, found)
}

spec fn is_earned(
  snag: Snag,
  tune: Draft,
  meetings: [List<Meeting>],
  choices: [List<Pitch>],
) -> Bool {
  snag.cause is :out_of_range | :clash or any knot in solver.knots(meetings) {
    solver.solve(knot, meetings, choices, tune.dials) is none
      and every note in snag.notes { knot.has(note) }
  }
}

fn choices_for(tune: Draft, note: Int, judge: Taste) -> List<Pitch> {
  require 0 <= note < tune.notes.size
  claim every written: Pitch {
    result.has(written)
      == if tune.notes[note].is_locked() {
        written == tune.notes[note].pitch
      } else {
        tune.dials.reaches(written) and tune.dials.key.has(written)
      }
  }

  if tune.notes[note].is_locked() { return [tune.notes[note].pitch] }
  tune.dials.scale().sorted_by(written => judge.cost_alone(note, written))
}
