// Builds verses and drafts for the tests of several modules.
import random
import ./music/dials { Dials }
import ./music/draft { Draft }
import ./music/pitch { Pitch }
import ./music/rhythm
import ./music/round { Round }
import ./music/verse { Break, Syllable, Verse }

// Four lines of seven syllables, which fill eight bars of 4/4.
pub const lantern = """
  *Light the *lan-tern, *close the *door,
  *Leave your *boots up-*on the *floor,
  *Round the *ta-ble, *round the *song,
  *Ev-ery-*bo-dy *sing a-*long.
  """

pub data Shape { is_stressed: Bool, after: Break }

pub fn verse_of(shapes: [Shape]) -> Verse {
  syllables = shapes.first_items(verse.most_syllables - 1)
    .map(it => Syllable { text: "la", is_stressed: it.is_stressed, after: it.after })
  Verse {
    syllables: syllables
      + [Syllable { text: "end", is_stressed: shapes.size % 2 == 0, after: :line }],
  }
}

// A verse that has its rhythm, but no pitches yet.
pub fn seeds(text: Str, setting: Dials) -> Draft {
  words = Verse.parse(text)
  var rng = random.new(1)
  rhythm.lay_out(words, setting, List.filled(words.syllables.size, draft.new_note), edit rng)
}

// C, E and G for a bar each, with two singers a bar apart. A bar lasts two seconds.
pub fn broken_chord() -> Round {
  pitches: List<Pitch> = [60, 64, 67]
  notes = List.filled_by(3, i => draft.Note {
    pitch: pitches[i],
    start: i * 24,
    length: 24,
    standing: :grown,
  })

  setting = Dials { singers: 2, gap: 1, meter: :waltzing, tempo: 90 }
  Round.of(Draft { verse: Verse.parse("*loo *loo *loo"), dials: setting, bars: 3, notes })
    else panic("a broken chord is a round")
}
