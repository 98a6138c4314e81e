// Mixes the singers into stereo samples.
import ../music/dials { most_singers }
import ../music/pitch { Pitch }
import ./part { Part }
import ./room { Room }
import ./synthesizer { Aim, Synthesizer }
import ./vowels { Vowel }

pub type Cue = rest | hum(Pitch) | sing(part: Part, muted: List<Int>)

const hum_seconds = 0.4
const volume = 0.24

// Where each singer stands, from 0 on the left to 1 on the right.
const places = [0.35, 0.75, 0.2, 0.6]

pub type Choir {
  rate: F64,
  cue: Cue = :rest,
  pub readonly tick: F64 = 0.0,
  seconds_since_cue: F64 = 0.0,
  synthesizers: List<Synthesizer>,
  left: Room,
  right: Room,
}

pub fn Choir.new(rate: F64) -> Choir {
  Choir {
    rate,
    synthesizers: [
      Synthesizer(1.1, 5.3), Synthesizer(1.0, 4.9), Synthesizer(1.18, 5.7), Synthesizer(1.05, 5.1),
    ],
    left: Room(1.0, rate),
    right: Room(1.09, rate),
  }
}

// A choir that's already singing keeps its place, so a change is heard without starting over.
pub fn Choir.follow(edit self, take cue: Cue) {
  if cue is :sing(next, _) and @cue is not :sing(_, _) { @tick = next.first_tick() }
  @cue = cue
  @seconds_since_cue = 0.0
}

// The samples alternate between left and right. A block should last only a few milliseconds, since
// the singers look at the score once for each.
pub fn Choir.fill(edit self, edit block: [F32]) {
  frames = block.size / 2
  var solo = List.filled(frames, 0.0), mixed = List.filled(2 * frames, 0.0)
  for singer in 0..most_singers {
    aim = @aim(singer)
    @synthesizers[singer].sing(aim, @rate, edit solo)
    for i, sample in solo {
      mixed[2 * i] += sample * (1.0 - places[singer])
      mixed[2 * i + 1] += sample * places[singer]
    }
  }

  // tanh rounds off the rare peak that would otherwise clip.
  for i in 0..frames {
    block[2 * i] = F32((volume * @left.pass(mixed[2 * i])).tanh())
    block[2 * i + 1] = F32((volume * @right.pass(mixed[2 * i + 1])).tanh())
  }

  seconds = F64(frames) / @rate
  @seconds_since_cue += seconds
  if @cue is :sing(sung, _) { @tick += seconds * sung.pace() }
}

fn Choir.aim(self, singer: Int) -> Aim? {
  match @cue {
    :sing(sung, muted) if not muted.has(singer) => sung.aim(singer, @tick)
    :hum(hummed) if singer == 0 and @seconds_since_cue < hum_seconds => Aim {
      pitch: hummed,
      mouth: Vowel.father.formants(),
      loudness: 1.0,
      seconds_held: 0.0,
    }
    else => none
  }
}
