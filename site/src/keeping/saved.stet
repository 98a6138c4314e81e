// A song as it's written in the browser's storage or in a link.
import codec
import json { Json }
import random
import unicode
import ../music/dials { Dials }
import ../music/draft { Note, Standing }
import ../music/joined
import ../music/pitch { Pitch }
import ../music/rhythm
import ../music/verse
import ../search/edits
import ../search/grow { keeps_locked_rhythm, keeps_locks }
import ../song { Names, Song }

// Each note is a pitch, a length and a standing, without names, which keeps a link short.
pub data Saved {
  title: Text,
  verse: Text,
  dials: Dials,
  notes: List<(Pitch, Int, Standing)>,
  unfit_text: Text? = none,
  names: Names = song.no_names,
}

pub Saved is Json

pub fn Saved.of(kept: Song) -> Saved {
  tune = kept.tune()

  // An emptied field has nothing to lose, and would only hide the score's verse.
  has_words = verse.count_syllables(kept.unfit_text else "") > 0
  Saved {
    title: kept.title,
    verse: tune.verse.typed(),
    dials: tune.dials,
    notes: tune.notes.map(note => (note.pitch, note.length, note.standing)),
    unfit_text: if has_words { kept.unfit_text } else { none },
    names: kept.names,
  }
}

// Anyone can write a link, so the notes are timed and checked again, and mended if they break a
// rule.
pub fn Saved.song(self) -> Song? {
  claim if result is some(opened) {
    opened.tune().dials == @dials
      and opened.tune().notes.size == @notes.size
      and every i, note in opened.tune().notes {
        (written, _, standing) = @notes[i]
        note.is_locked() == (standing == :locked)
          and (not note.is_locked() or note.pitch == written)
      }
  }

  claim every kept: Song {
    if @records(kept) { is_restored(kept, result) }
  }

  words = joined.parse_saved(@verse) catch _ { return none }
  if @notes.size != words.syllables.size { return none }

  notes =
    @notes.map(((written, length, standing)) => Note { pitch: written, start: 0, length, standing })
  var rng = random.new(0)
  timed = rhythm.lay_out(words, @dials, notes, edit rng)
  prove every kept: Song {
    if @records(kept) {
      rhythm.has_timing_of(kept.tune(), words, @dials.meter, notes)
    }
  }

  prove every kept: Song {
    if @records(kept) and kept.outcome is :found(_) { timed == kept.tune() }
  }

  outcome = edits.mend(timed, 0)
  title = unicode.first_graphemes(@title, song.longest_title)
  Song(title, outcome, unfit_text: @unfit_text).with_names(@names)
}

// A link has just what's on the score.
pub fn to_code(kept: Song) -> Text {
  codec.base64_url(json.encode(Saved { ..Saved.of(kept), unfit_text: none }))
}

pub fn from_code(code: Str) -> Song? {
  bytes = try codec.from_base64(code)
  (try json.try_decode<Saved>(try bytes.utf8())).song()
}

// A song opens again with all its locks, even if it was stuck, and a finished one opens note for
// note. This takes for granted that its verse reads back as it's typed, which is only tested.
pub proof fn reopens(kept: Song) {
  require joined.parse_saved(kept.tune().verse.typed()) == kept.tune().verse
  claim if Saved.of(kept).song() returns opened { is_restored(kept, opened) }
  claim if from_code(to_code(kept)) returns opened { is_restored(kept, opened) }

  prove Saved.of(kept).records(kept)
}

spec fn Saved.records(self, kept: Song) -> Bool {
  tune = kept.tune()
  joined.parse_saved(@verse) returns words
    and words == tune.verse
    and @dials == tune.dials
    and @notes.size == tune.notes.size
    and every i, note in tune.notes { @notes[i] == (note.pitch, note.length, note.standing) }
}

spec fn is_restored(kept: Song, reopened: Song?) -> Bool {
  opened = reopened else return false
  (before, after) = (kept.tune(), opened.tune())
  after.verse == before.verse
    and after.dials == before.dials
    and keeps_locks(before.notes, after.notes)
    and keeps_locked_rhythm(before, after)
    and (kept.outcome is :stuck(_) or opened.outcome == kept.outcome)
}
