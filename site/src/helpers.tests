// Builds verses from generated values, for the tests of several modules.
import ./music/verse { Break, Syllable, Verse }

pub data Shape { is_stressed: Bool, after: Break }

pub fn verse_of(shapes: [Shape]) -> Verse {
  syllables = shapes.first_items(verse.most_syllables - 1)
    .map(it => Syllable { text: "la", is_stressed: it.is_stressed, after: it.after })
  Verse {
    syllables: syllables
      + [Syllable { text: "end", is_stressed: shapes.size % 2 == 0, after: :line }],
  }
}
