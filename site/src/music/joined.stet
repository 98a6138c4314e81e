// Earlier versions split a verse only at "-" and at spaces, so they put "sky—the" on one note.
// That's a joined syllable, which only a saved song or a link can have. It matters in three ways.
//
// - A saved verse is read in the old way, since with more syllables than notes it would be lost.
// - Typing reads the whole verse afresh, which splits every joined syllable, wherever it is. The
//   first piece of each takes over its position, and so keeps its lock.
// - That changes syllables far from the caret, so the claims in following.stet about those outside
//   an edit are made only for a verse that's all split.
import ./verse { Mistake, Syllable, Verse }

// A verse that has no joined syllable reads back the same either way.
pub fn parse_saved(text: Str) -> Verse fails Mistake { Verse.parse_plain(text) }

pub fn is_all_split(words: Verse) -> Bool {
  verse.syllables_in(words.typed()).map(it => it.text) == words.syllables.map(it => it.text)
}

// The syllables that typing a verse would give, which may be more than a Verse can hold. Each one's
// origin is the position that it takes over, if it's a first piece.
pub data Pieces { syllables: List<Syllable>, origins: List<Int?> }

pub fn split(words: Verse) -> Pieces {
  var origins = List<Int?>()
  for i, whole in words.syllables {
    for piece in 0..verse.count_syllables(whole.text) {
      origins.push(if piece == 0 { i } else { none })
    }
  }

  Pieces { syllables: verse.syllables_in(words.typed()), origins }
}

pub fn Pieces.have_shape_of(self, words: Verse) -> Bool {
  @syllables.size == words.syllables.size and words.is_shaped_like(Verse { syllables: @syllables })
}
