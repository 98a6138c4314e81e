// A song as it's written in the browser's storage or in a link.
import codec
import json { Json }
import random
import unicode
import ../music/dials { Dials }
import ../music/draft { Note, Standing }
import ../music/pitch { Pitch }
import ../music/rhythm
import ../music/verse { Verse }
import ../search/edits
import ../song { Song }

// Each note is a pitch, a length and a standing, without names, which keeps a link short.
pub data Saved { title: Text, verse: Text, dials: Dials, notes: List<(Pitch, Int, Standing)> }

pub Saved is Json

pub fn Saved.of(kept: Song) -> Saved {
  tune = kept.tune()
  Saved {
    title: kept.title,
    verse: tune.verse.typed(),
    dials: tune.dials,
    notes: tune.notes.map(note => (note.pitch, note.length, note.standing)),
  }
}

// Anyone can write a link, so the notes are timed and checked again, and mended if they break a
// rule.
pub fn Saved.song(self) -> Song? {
  words = Verse.parse(@verse) catch _ { return none }
  if @notes.size != words.syllables.size { return none }

  notes = @notes.map(((sung, length, standing)) => Note { pitch: sung, start: 0, length, standing })
  var rng = random.new(0)
  outcome = edits.mend(rhythm.lay_out(words, @dials, notes, edit rng), 0)
  Song { title: unicode.first_graphemes(@title, song.longest_title), outcome }
}

pub fn to_code(kept: Song) -> Text { codec.base64_url(json.encode(Saved.of(kept))) }

pub fn from_code(code: Str) -> Song? {
  bytes = try codec.from_base64(code)
  (try json.try_decode<Saved>(try bytes.utf8())).song()
}
