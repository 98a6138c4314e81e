// Makes a lawful tune more musical, a note at a time, without ever making it unlawful.
import random { Rng }
import ../music/dials { Dials }
import ../music/draft { Draft }
import ../music/partners { Meeting }
import ../music/pitch { Pitch }
import ./taste { Taste }

const passes = 30

// This is simulated annealing. Early passes often take a worse pitch, to shake the tune out of a
// rut, and the last takes only the best.
pub fn polish(
  edit pitches: List<Pitch>,
  tune: Draft,
  meetings: [List<Meeting>],
  judge: Taste,
  edit rng: Rng,
) {
  loose = tune.positions().filter(note => is_loose(tune, pitches, note))
  scale = tune.dials.scale()
  for pass in reverse 0..passes {
    heat = 0.02 + 1.8 * F64(pass) / F64(passes)
    for note in loose {
      lawful =
        scale.filter(written => is_lawful(written, note, pitches, meetings[note], tune.dials))
      var costs = List<F64>()
      for written in lawful {
        pitches[note] = written
        costs.push(judge.cost(note, pitches))
      }

      pitches[note] = lawful[draw(costs, heat, edit rng)]
    }
  }
}

// A grown note is left alone unless the solver had to move it, or the note next to it.
fn is_loose(tune: Draft, solved: [Pitch], note: Int) -> Bool {
  match tune.notes[note].standing {
    :locked => false
    :seed => true
    :grown => [note - 1, note, note + 1].any(near => was_moved(tune, solved, near))
  }
}

fn was_moved(tune: Draft, solved: [Pitch], position: Int) -> Bool {
  note = tune.notes.get(position) else return false
  note.standing == :grown and solved[position] != note.pitch
}

fn is_lawful(written: Pitch, note: Int, pitches: [Pitch], met: [Meeting], setting: Dials) -> Bool {
  met.all(it => it.note == note or it.is_allowed(written, pitches[it.note], setting))
}

// Picks the position of a cost, and favors the low ones more as the heat falls.
fn draw(costs: [F64], heat: F64, edit rng: Rng) -> Int {
  least = costs.min() else panic("a note's own pitch is always lawful")
  rng.weighted(costs.map(cost => ((least - cost) / heat).exp()))
    else panic("the least cost has a weight of 1")
}
