import ../helpers { Shape, off_beat, quartet, verse_of, with_dad }
import ../search/edits
import ../song
import ./dials { Dials, Gap, Meter, Singers, Voice }
import ./verse { Verse }

fn example(number: Int) -> Draft { song.examples[number].song().tune() }

// When the chord is held, in seconds from the first note, and then who holds what.
fn described(tune: Draft) -> Text {
  close = Ending.of(Round.of(tune) else panic("it should be a round"))
  times = [close.begins, close.stops].map(
    tick => (F64(tick - tune.notes[0].start) / tune.dials.ticks_per_second()).to_fixed(2)
  )
  holds = close.chord.map(
    hold => "{tune.dials.key.spell(hold.pitch)} {tune.verse.syllables[hold.note].text}"
  )
  "{times.join("–")} {holds.join(" ")}"
}

test "each example ends as its last singer reaches the last syllable for the second time" {
  expect described(example(0)) == "41.79–46.07 A4 floor. F♯4 door, D4 long!"
  expect described(example(1)) == "29.32–32.05 E4 high, G4 hour! E4 flour, C4 sky."
  expect described(example(2)) == "45.50–48.50 A4 still, F4 hill, D5 sleep."
}

test "the ending follows the singers, their gap, their octaves and the tempo" {
  expect described(with_dad().draft) == "41.79–46.07 A4 floor. F♯4 door, D3 long!"
  expect described(Draft { ..example(0), dials: Dials { singers: 4 } })
    == "46.07–50.36 A4 song, A4 floor. F♯4 door, D4 long!"
  expect described(Draft { ..example(0), dials: Dials { singers: 2, gap: 4, tempo: 60 } })
    == "78.00–86.00 A4 floor. D4 long!"
}

test "a last syllable that's off the beat is held if its chord is allowed" {
  expect described(off_beat(last: 60).draft) == "13.33–17.33 E4 one C4 four"
  expect described(quartet().draft) == "42.50–50.50 A4 loo G4 loo E4 loo C4 loo"
}

test "a chord that would clash isn't held, and the next strong beat's is" {
  expect described(off_beat(last: 62).draft) == "14.00–18.00 G4 two E4 one"
}

test "whether the chord would clash goes by what's really sung" {
  // G is a third above the leader's E, but a sixth below it when it's sung an octave lower.
  tune = off_beat(last: 67).draft
  setting = Dials { ..tune.dials, allowed: [:third, :fourth, :fifth] }
  expect not Ending.of(Round.of(Draft { ..tune, dials: setting }) else panic("a round")).is_put_off

  tenor = setting.with_voice(1, Voice { low: 48, high: 60, octave: :lower })
  expect Ending.of(Round.of(Draft { ..tune, dials: tenor }) else panic("a round")).is_put_off
}

// Each singer's note on every tick from the first, written out in full after their wait.
fn written_out(tune: Draft, singer: Int, laps: Int) -> List<Int> {
  once = tune.positions().flat_map(note => List.filled(tune.notes[note].length, note))
  wait = List.filled(singer * tune.dials.gap * tune.dials.meter.feet * 24, -1)
  wait + List.filled(laps, 0).flat_map(_ => copy once)
}

test "any round ends where its written-out parts say" (
  shapes: List<Shape>,
  meter: Meter,
  singers: Singers,
  gap: Gap,
  seed: u8,
) {
  :found(finished) =
    edits.compose(verse_of(shapes), Dials { meter, singers, gap }, seed) else return
  tune = finished.draft
  parts = List.filled_by(singers, singer => written_out(tune, singer, 16))
  twice = written_out(tune, singers - 1, 2).size
  cue = twice - tune.notes[tune.notes.size - 1].length

  pitches = parts.map(notes => tune.notes[notes[cue]].pitch)
  clashes = pitches.any(a => pitches.any(b => (a - b).abs() % 12 is 1 | 2 | 6 | 10 | 11))

  // After an upbeat, the third time round's first strong beat is a little later.
  at = if clashes { twice - tune.notes[0].start } else { cue }
  close = Ending.of(finished)
  expect close.is_put_off == clashes and close.begins - tune.notes[0].start == at
  expect close.chord.map(hold => hold.note) == parts.map(notes => notes[at])

  // The cue is a syllable that the last singer starts, so that the others can hear it.
  expect tune.notes[parts[singers - 1][at]].start
    == (close.begins - tune.dials.ticks_behind(singers - 1)) % tune.lap()
}

test "a verse of one syllable ends when the last singer starts it again" {
  tune = edits.compose(Verse.parse("*la"), Dials { singers: 4, gap: 4, tempo: 60 }, 1).tune()
  expect described(tune).starts_with("52.00–60.00 ")
}
