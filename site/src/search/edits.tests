import ../helpers { Shape, verse_of }
import ../music/dials { Gap, Meter, Singers }
import ../music/pitch { Interval }
import ../song

fn first_tune() -> Draft { compose(Verse.parse(song.opening.words), Dials {}, 1).tune() }

fn pitches(tune: Draft) -> List<Pitch> { tune.notes.map(note => note.pitch) }

test "regrowing keeps a locked bar's pitches and rhythm, and changes the rest" {
  tune = first_tune()
  locked = set_locked(tune, tune.notes_in(2), true, 1).tune()
  expect pitches(locked) == pitches(tune)

  regrown = regrow(locked, each(2..8))
  expect regrown is :found(_)
  expect regrown.tune().notes[7..11] == locked.notes[7..11]
  expect pitches(regrown.tune()) != pitches(tune)
}

test "a tune that still fits survives a turn of the singers' dials" {
  tune = first_tune()
  expect turn(tune, Dials { singers: 2, low: 55, tempo: 70 }, 5).tune().notes == tune.notes
}

test "a new key regrows the tune in that key" {
  turned = turn(first_tune(), Dials { key: pitch.c_major }, 5)
  expect pitches(turned.tune()).all(it => it % 12 is 0 | 2 | 4 | 5 | 7 | 9 | 11)
}

test "the tune comes back when an impossible dial is turned back" {
  tune = first_tune()
  stuck = turn(tune, Dials { allowed: [] }, 5)
  expect stuck is :stuck(_)
  expect turn(stuck.tune(), tune.dials, 6).tune() == tune
}

test "pinning a note moves only notes that are near the ones it meets" {
  tune = first_tune()
  pinned = pin(tune, 2, each(Pitch(61), 64, 67, 71, 73), 1)
  expect pinned is :found(_)
  for i, note in pinned.tune().notes {
    if i % 7 is not 1 | 2 | 3 { expect note == tune.notes[i] }
  }
}

test "mending a typo keeps the tune" {
  tune = first_tune()
  expect reword(tune, Verse.parse(song.opening.words.replace("boots", "shoes")), 5).tune().notes
    == tune.notes
}

test "a lock follows its syllable when words are added before it" {
  tune = pin(first_tune(), 9, 71, 1).tune()
  notes = reword(tune, Verse.parse("*Come, now, *friends\n{song.opening.words}"), 5).tune().notes
  expect notes.count(note => note.is_locked()) == 1
  expect notes[12].is_locked() and notes[12].pitch == 71
}

fn locks(tune: Draft) -> List<(Text, Pitch)> {
  locked = tune.positions().filter(i => tune.notes[i].is_locked())
  locked.map(i => (tune.verse.syllables[i].text, tune.notes[i].pitch))
}

test "a lock between two changes follows its syllable, and goes only if that does" {
  tune = pin(first_tune(), 9, 71, 1).tune()
  text = "*Come, now, *friends\n{song.opening.words} *hey"
  expect locks(reword(tune, Verse.parse(text), 5).tune()) == [("boots", 71)]
  expect locks(reword(tune, Verse.parse(text.replace("boots", "shoes")), 5).tune())
    == [("shoes", 71)]
  expect locks(reword(tune, Verse.parse(text.replace("*boots", "")), 5).tune()).is_empty()
}

test "locking part of a round and regrowing finds a round again" (
  shapes: [Shape; 30],
  form: (Singers, Gap, Meter),
  banned: [Interval; 3],
  locks: List<u8>,
) {
  (singers, gap, meter) = form
  allowed = Dials {}.allowed.filter(it => not banned.has(it))
  :found(first) = compose(verse_of(shapes), Dials { singers, gap, meter, allowed }, 1) else return
  locked = set_locked(first.draft, locks.map(pick => Int(pick) % 31), true, 1)
  expect regrow(locked.tune(), 2) is :found(_)
}
