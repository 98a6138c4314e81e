// Builds verses and drafts for the tests of several modules.
import random
import ./music/dials { Dials }
import ./music/draft { Draft }
import ./music/rhythm
import ./music/verse { Break, Syllable, Verse }

// Four lines of seven syllables, which fill eight bars of 4/4.
pub const lantern = """
  *Light the *lan-tern, *close the *door,
  *Leave your *boots up-*on the *floor,
  *Round the *ta-ble, *round the *song,
  *Ev-ery-*bo-dy *sing a-*long.
  """

pub data Shape { is_stressed: Bool, after: Break }

pub fn verse_of(shapes: [Shape]) -> Verse {
  syllables = shapes.first_items(verse.most_syllables - 1)
    .map(it => Syllable { text: "la", is_stressed: it.is_stressed, after: it.after })
  Verse {
    syllables: syllables
      + [Syllable { text: "end", is_stressed: shapes.size % 2 == 0, after: :line }],
  }
}

// A verse that has its rhythm, but no pitches yet.
pub fn seeds(text: Str, setting: Dials) -> Draft {
  words = Verse.parse(text)
  var rng = random.new(1)
  rhythm.lay_out(words, setting, List.filled(words.syllables.size, draft.new_note), edit rng)
}
