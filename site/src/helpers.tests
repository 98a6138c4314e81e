// Builds verses and drafts for the tests of several modules.
import random
import ./music/dials { Dials, Voice }
import ./music/draft { Draft, Note }
import ./music/pitch { Pitch }
import ./music/rhythm
import ./music/round { Round }
import ./music/verse { Break, Syllable, Verse }
import ./song

// Its four lines of seven syllables fill eight bars of 4/4.
pub fn opening_tune() -> Draft { song.opening.song().tune() }

pub data Shape { is_stressed: Bool, after: Break }

pub fn verse_of(shapes: [Shape]) -> Verse {
  syllables = shapes.first_items(verse.most_syllables - 1)
    .map(it => Syllable { text: "la", is_stressed: it.is_stressed, after: it.after })
  Verse {
    syllables: syllables
      + [Syllable { text: "end", is_stressed: shapes.size % 2 == 0, after: :line }],
  }
}

// A verse that has its rhythm, but no pitches yet.
pub fn seeds(text: Str, setting: Dials) -> Draft {
  words = Verse.parse(text)
  var rng = random.new(1)
  rhythm.lay_out(words, setting, List.filled(words.syllables.size, draft.new_note), edit rng)
}

pub const deep_and_lower = Voice { low: 45, high: 62, octave: :lower }

// The opening song, with its third singer an octave lower.
pub fn with_dad() -> Round {
  tune = opening_tune()
  Round.of(Draft { ..tune, dials: tune.dials.with_voice(2, deep_and_lower) })
    else panic("the opening song suits a deep voice")
}

// Makes a note of each pitch and length. The first starts at `from`, and each lasts until the next.
fn end_to_end(written: [(Pitch, Int)], from: Int = 0) -> List<Note> {
  List.filled_by(written.size, i => Note {
    pitch: written[i].0,
    start: from + written[..i].sum(it => it.1),
    length: written[i].1,
    standing: :grown,
  })
}

// C, E and G for a bar each, with two singers a bar apart. A bar lasts two seconds.
pub fn broken_chord() -> Round {
  notes = end_to_end([(60, 24), (64, 24), (67, 24)])
  setting = Dials { singers: 2, gap: 1, meter: :waltzing, tempo: 90 }
  Round.of(Draft { verse: Verse.parse("*loo *loo *loo"), dials: setting, bars: 3, notes })
    else panic("a broken chord is a round")
}

// Like the broken chord, but on E, G and C, with one more note on the last bar's third beat. When
// the second singer gets there, the first is two thirds of the way through the E.
pub fn off_beat(last: Pitch) -> Round {
  notes = end_to_end([(64, 24), (67, 24), (60, 16), (last, 8)])
  setting = Dials { singers: 2, gap: 1, meter: :waltzing, tempo: 90, key: pitch.c_major }
  Round.of(Draft { verse: Verse.parse("*one\n*two *three four"), dials: setting, bars: 3, notes })
    else panic("the last note is on no strong beat")
}

// Four bars of 4/4 for four singers, a bar apart. It has an upbeat, dotted notes and one that's
// held over a strong beat. No two singers ever share a pitch, so each can be heard.
pub fn quartet() -> Round {
  written: List<(Pitch, Int)> = [(67, 6)]
    + [(60, 18), (62, 6), (64, 12), (62, 12)]
    + [(64, 6), (65, 18), (67, 18), (65, 6)]
    + [(67, 12), (69, 18), (71, 18)]
    + [(69, 12), (67, 12), (60, 18)]
  notes = end_to_end(written, from: -6)

  setting = Dials {
    singers: 4,
    gap: 1,
    tempo: 60,
    allowed: [:second, :third, :fourth, :fifth, :sixth],
  }

  Round.of(Draft { verse: Verse.parse("*loo ".repeat(15)), dials: setting, bars: 4, notes })
    else panic("the quartet is a round")
}

// Its pitch on each eighth note from the upbeat on, written out by hand. Each lasts half a second.
const quartet_eighths: List<Int> = [67]
  + [60, 60, 60, 62, 64, 64, 62, 62]
  + [64, 65, 65, 65, 67, 67, 67, 65]
  + [67, 67, 69, 69, 69, 71, 71, 71]
  + [69, 69, 67, 67, 60, 60, 60]

// What these singers should sound like together on each eighth note.
pub fn quartet_chords(singers: [Int], eighths: Int) -> List<List<Int>> {
  List.filled_by(eighths, now => {
    places = singers.map(singer => now - 8 * singer).filter(place => place >= 0)
    places.map(place => quartet_eighths[place % 32]).sorted()
  })
}
