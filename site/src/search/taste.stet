// Judges how good a tune sounds, as a cost to keep low. These are preferences, and not rules.
import random { Rng }
import ../music/dials { foot }
import ../music/draft { Draft }
import ../music/partners { Partner }
import ../music/pitch { Interval, Pitch }
import ./plan { Plan }

// What it costs to move a note that has already grown.
const loyalty = 4.0

// `alone` has the cost of each pitch for each note. `echoes` has the note at the same place in the
// bar before, if there is one.
pub type Taste {
  alone: List<List<F64>>,
  partners: List<List<Partner>>,
  echoes: List<Int?>,
  daring: F64,
}

pub fn Taste.new(tune: Draft, edit rng: Rng) -> Taste {
  sketch = Plan(tune, edit rng)
  Taste {
    alone: tune.positions().map(note => costs_alone(tune, note, sketch, edit rng)),
    partners: partners.of(tune),
    echoes: tune.notes.map(
      note => tune.notes.find_where(it => it.start == note.start - tune.dials.bar_ticks())
    ),
    daring: F64(tune.dials.leaps) / 4.0,
  }
}

fn costs_alone(tune: Draft, position: Int, sketch: Plan, edit rng: Rng) -> List<F64> {
  note = tune.notes[position]
  List.filled_by(pitch.highest - pitch.lowest + 1, up => {
    written = pitch.lowest + up
    if note.standing == :seed { return sketch.cost(tune, position, written) + rng.float() }
    if written == note.pitch { 0.0 } else { loyalty + 0.3 * F64((written - note.pitch).abs()) }
  })
}

pub fn Taste.cost_alone(self, note: Int, written: Pitch) -> F64 {
  @alone[note][written - pitch.lowest]
}

// What a note costs among the others, as they stand in `pitches`.
pub fn Taste.cost(self, note: Int, pitches: [Pitch]) -> F64 {
  var cost = @cost_alone(note, pitches[note])
  for later in max(note, 1)..min(note + 3, pitches.size) {
    cost += @cost_of_reaching(later, pitches)
  }

  for partner in @partners[note] {
    heard = pitch.interval(pitches[note], pitches[partner.note])
    cost += roughness(heard) * F64(partner.ticks) / F64(foot)
  }

  cost
}

// Judges the move to a note, and how it follows the move before.
fn Taste.cost_of_reaching(self, note: Int, pitches: [Pitch]) -> F64 {
  move = pitches[note] - pitches[note - 1]
  var cost = smooth_cost(move.abs()) * (1.0 - @daring) + daring_cost(move.abs()) * @daring
  if note >= 2 {
    cost += turn_cost(pitches[note - 1] - pitches[note - 2], move)
  }

  // A tune sounds finished when it steps onto its last note.
  if note == pitches.size - 1 and move.abs() is not 1 | 2 { cost += 3.0 }

  // A bar that has the shape of the one before is easy to remember.
  if @echoes[note] is some(model) and model > 0 {
    echoed = pitches[model] - pitches[model - 1]
    if echoed.sign() == move.sign() and (echoed - move).abs() <= 1 { cost -= 0.9 }
  }

  cost
}

fn turn_cost(first: Int, second: Int) -> F64 {
  if first == 0 and second == 0 { return 2.5 }
  if first.abs() >= 5 and (first.sign() == second.sign() or second.abs() >= 5) { return 2.5 }
  if first == -second { 0.5 } else { 0.0 }
}

// The Leaps dial blends these two tables of what a move costs.
table smooth_cost(semitones: Int) -> F64 {
  0            => 1.3
  1 or 2       => 0.0
  3 or 4       => 1.8
  5 or 7       => 4.5
  8 or 9 or 12 => 8.0
  else         => 14.0
}

table daring_cost(semitones: Int) -> F64 {
  0            => 3.0
  1 or 2       => 2.0
  3 or 4       => 0.4
  5 or 7       => 0.0
  8 or 9 or 12 => 1.0
  else         => 14.0
}

// A unison is smooth, but it costs something because it leaves no harmony to hear.
table roughness(heard: Interval) -> F64 {
  :third or :sixth                => 0.0
  :fifth                          => 1.0
  :fourth                         => 1.6
  :unison                         => 4.2
  :second or :seventh or :tritone => 5.4
}
