// Uses the controls in any order, and compares what shows before and after each.
import ./helpers { Shape, verse_of }
import ./keeping/saved
import ./music/dials { Amount, Gap, Meter, Octave, Singers }
import ./music/draft { Note }
import ./music/pitch { Home, Interval }
import ./music/round { Round }

type Position = Int where 0 <= it < 10
type Singer = Int where 0 <= it < 4
type Lowest = Int where 45 <= it <= 62
type Highest = Int where 62 <= it <= 76

// A case with a list is a run of changes to one control.
type Use =
  | regrow
  | lock_bar(u8)
  | stress(Position)
  | drag(Position, [Highest; 2])
  | range([(Highest, Bool); 4])
  | voice(Singer, [(Lowest, Highest)?; 3])
  | octave(Singer, [Octave; 2])
  | intervals([Interval; 3])
  | singers([Singers; 3])
  | gap([Gap; 3])
  | key([Home; 2])
  | meter([Meter; 3])
  | bounce([Amount; 3])
  | move(Bool)
  | take_offer
  | undo
  | redo
  | abandon

// This short song has an upbeat, groups of one to four notes, and a lock on its first bar.
fn sunrise() -> Session {
  words = Verse.parse("The *sun is up and *o-ver the *hill\na-*gain")
  var work = Session(Song("Up", edits.compose(words, Dials { singers: 2, gap: 1 }, 1)))
  work.toggle_bar(0, 1)
  Session(work.current)
}

fn locks(tune: Draft) -> List<Note?> {
  tune.notes.map(note => if note.is_locked() { some(note) } else { none })
}

fn locked_pitches(tune: Draft) -> List<Pitch?> { locks(tune).map(lock => lock?.pitch) }

// `seen` has every song that has shown so far.
fn check_turn(edit work: Session, edit seen: List<Song>, dial: Dial, change: fn(edit Dials)) {
  before = copy work.current
  var setting = copy before.tune().dials
  change(edit setting)
  work.turn(dial, setting, seen.size)

  expect work.tune().dials == setting
    and locked_pitches(work.tune()) == locked_pitches(before.tune())
  if setting.meter == before.tune().dials.meter { expect_same_bars(before.tune(), work.tune()) }

  fits =
    before.outcome is :found(_) and Round.of(Draft { ..before.tune(), dials: setting }) is not none
  if fits
      and dial is :range | :voice(_) | :octave(_) | :intervals | :singers | :gap
      and work.tune().notes != before.tune().notes {
    expect seen.has(work.current) and work.after_undo() == before
  }

  seen.push(work.current)
}

fn check_pass(edit work: Session, setting: Dials, seed: Int) {
  before = copy work.current
  work.pass(:range, setting, seed)
  expect work.current == before and work.shown().tune().dials == setting
  expect_same_bars(before.tune(), work.shown().tune())
  if before.outcome is :found(_)
      and Round.of(Draft { ..before.tune(), dials: setting }) is some(fitting) {
    expect work.shown().outcome == :found(fitting)
  }
}

fn check_move(edit work: Session, semitones: Int) {
  before = copy work.current
  notes = before.tune().notes
  can_move = before.outcome is :found(_)
    and notes.all(note => before.tune().dials.reach().any(it => it == note.pitch + semitones))
  expect work.move_tune(semitones) == can_move
  if can_move {
    expect work.tune().notes
      == notes.map(note => Note { ..note, pitch: Pitch(note.pitch + semitones) })
    expect work.after_undo() == before
  } else {
    expect work.current == before
  }
}

// The locks are where they were, and no note has crossed into or out of any bar.
fn expect_same_bars(before: Draft, after: Draft) {
  expect locks(after) == locks(before)
  expect after.notes.map(note => after.bar_of(note))
    == before.notes.map(note => before.bar_of(note))
}

fn check_use(edit work: Session, edit seen: List<Song>, use: Use) {
  before = copy work.tune()
  match use {
    :regrow => {
      work.regrow(seen.size)
      expect_same_bars(before, work.tune())
    }
    :lock_bar(pick) => work.toggle_bar(pick % before.bars, seen.size)
    :stress(position) => {
      work.flip_stress(position, seen.size)
      expect locked_pitches(work.tune()) == locked_pitches(before)
    }
    :drag(position, pitches) => for chosen in pitches {
      work.pin(position, chosen, seen.size)
      var expected = locks(before)
      expected[position] = Note { ..before.notes[position], pitch: chosen, standing: :locked }
      expect locks(work.tune()) == expected
      seen.push(work.current)
    }
    :range(moves) => for (high, is_passing) in moves {
      if is_passing {
        check_pass(edit work, Dials { ..work.tune().dials, high }, seen.size)
      } else {
        check_turn(edit work, edit seen, :range, it => it.high = high)
      }
    }
    :voice(singer, ranges) => for range in ranges {
      own = if range is some((low, high)) { work.voice_for(singer, low, high, false) } else { none }
      check_turn(edit work, edit seen, :voice(singer), it => it.voices[singer] = own)
    }
    :octave(singer, all) => for octave in all {
      own = work.tune().dials.voices[singer] else continue
      check_turn(edit work, edit seen, :octave(singer), it => it.voices[singer] = Voice {
        ..own,
        octave,
      })
    }
    :intervals(ticks) => for tick in ticks {
      allowed = Interval.all.filter(it => work.tune().dials.allowed.has(it) != (it == tick))
      check_turn(edit work, edit seen, :intervals, it => it.allowed = allowed)
    }
    :singers(all) => for next in all {
      check_turn(edit work, edit seen, :singers, it => it.singers = next)
    }
    :gap(all) => for next in all { check_turn(edit work, edit seen, :gap, it => it.gap = next) }
    :key(all) => for next in all {
      check_turn(edit work, edit seen, :key, it => it.key.home = next)
    }
    :meter(all) => for next in all {
      check_turn(edit work, edit seen, :meter, it => it.meter = next)
    }
    :bounce(all) => for next in all {
      check_turn(edit work, edit seen, :bounce, it => it.bounce = next)
    }
    :move(is_up) => check_move(edit work, if is_up { 1 } else { -1 })
    :take_offer => if work.offer() is some(offered) {
      semitones = offered.semitones
      work.take_offer()
      expect locks(work.tune()) == locks(before)
        .map(lock => lock.map(note => Note { ..note, pitch: Pitch(note.pitch + semitones) }))
      expect work.current.outcome is :found(_) and work.after_undo().tune() == before
    }
    :undo => work.step_back()
    :redo => work.step_forward()
    :abandon => work.abandon_run()
  }

  if work.tune() != before and use is not :range(_) | :voice(_, _) | :octave(_, _) | :singers(_) {
    expect work.offer() is none
  }

  if use is :undo | :redo | :abandon { expect seen.has(work.current) }
  seen.push(work.current)
}

test "any use of the controls keeps the locks, can be saved, and can be undone and redone" (
  uses: [Use; 10],
) {
  set_time_limit(2m)
  var work = sunrise()
  var seen: List<Song> = [work.current]
  for use in uses {
    check_use(edit work, edit seen, use)
    reopened = saved.from_code(saved.to_code(work.current)) else panic("it should open")
    expect locks(reopened.tune()) == locks(work.tune())
  }

  // Undo would take back an unfinished drag first, and that's no step for Redo to retrace.
  work.end_run()
  last = copy work.current
  var steps = 0
  while work.history.can_undo() {
    work.step_back()
    steps += 1
  }

  expect work.current == seen[0]
  for _ in 0..steps { work.step_forward() }
  expect work.current == last
}

test "retracing a dial's steps brings back each tune in turn" (highs: [Highest; 5], seed: u8) {
  var work = Session(song.opening.song()), shown = List<Song>()
  for high in highs {
    shown.push(work.current)
    work.turn(:range, Dials { high }, seed + shown.size)
  }

  for earlier in reverse shown {
    work.turn(:range, earlier.tune().dials, 0)
    expect work.current == earlier
  }
}

fn slide(edit work: Session, singer: Int, low: Pitch, high: Pitch, seed: Int) {
  own = work.voice_for(singer, low, high, false)
  work.turn(:voice(singer), work.tune().dials.with_voice(singer, own), seed)
}

test "retracing a singer's ranges brings back each tune and octave, and then the shared range" (
  ranges: [(Lowest, Highest); 4],
  seed: u8,
) {
  set_time_limit(2m)
  var work = sunrise(), shown = List<Song>()
  for (low, high) in ranges {
    shown.push(work.current)
    slide(edit work, 1, low, high, seed + shown.size)
  }

  for earlier in reverse shown {
    voice = earlier.tune().dials.voice(1)
    slide(edit work, 1, voice.low, voice.high, 0)
    expect work.current == earlier
  }
}

test "turning a range back restores its octave, though the present one would keep the tune" {
  var work = Session(song.opening.song())
  slide(edit work, 2, 45, 74, 1)
  before = copy work.current
  slide(edit work, 2, 45, 62, 1)
  expect work.tune().dials.voice(2).octave == :lower
  slide(edit work, 2, 45, 74, 1)
  expect work.current == before and work.tune().dials.voice(2).octave == :as_written
}

type Recast = shared(Lowest, Highest) | own(Singer, Lowest, Highest) | count(Singers) | name(Singer)

test "after any changes to the singers, the offer is the smallest move of the tune before them all" (
  changes: [Recast; 4],
) {
  set_time_limit(2m)
  var work = sunrise()
  first = copy work.tune()
  for seed, change in changes {
    setting = copy work.tune().dials
    match change {
      :shared(low, high) => work.turn(:range, Dials { ..setting, low, high }, seed)
      :own(singer, low, high) => slide(edit work, singer, low, high, seed)
      :count(singers) => work.turn(:singers, Dials { ..setting, singers }, seed)
      :name(singer) => work.name_singer(singer, "{seed}")
    }

    lawful = List.filled_by(77, i => i - 38).filter(semitones => {
      var tried = Draft { ..first, dials: work.tune().dials }
      for edit note in tried.notes {
        note.pitch = Pitch.of(note.pitch + semitones) else return false
      }

      Round.of(tried) is not none
    })

    is_kept = work.current.outcome is :found(_) and work.tune().notes == first.notes
    expect work.offer()?.semitones == if is_kept { none } else { lawful.min_by(it => it.abs()) }
  }
}

// The song, and then each one that Undo goes back to.
fn trail(take work: Session) -> List<Song> {
  var songs: List<Song> = [work.current]
  while work.history.can_undo() {
    work.step_back()
    songs.push(work.current)
  }

  songs
}

test "wherever drags pass, they leave the song and the history that going straight there would" (
  drags: [([Highest; 3], Highest); 4],
  seed: u8,
) {
  set_time_limit(2m)
  var dragged = sunrise(), straight = sunrise()
  for (path, end) in drags {
    setting = Dials { ..straight.tune().dials, high: end }
    for high in path { dragged.pass(:range, Dials { ..setting, high }, seed) }

    dragged.turn(:range, setting, seed)
    straight.turn(:range, setting, seed)
    expect trail(dragged) == trail(straight)
  }
}

// The words, the dials and the notes that have a head on the score.
fn in_sight(shown: Song) -> (Verse, Dials, List<Note?>) {
  tune = shown.tune()
  notes = if shown.outcome is :found(_) { tune.notes.map(note => some(note)) } else { locks(tune) }
  (tune.verse, tune.dials, notes)
}

type Press = regrow | lock_bar(u8) | unlock_all | same_setting(Dial) | move(Bool) | take_offer

test "a press that changes nothing in sight leaves the offer and the history, even while stuck" (
  range: (Lowest, Highest),
  presses: [Press; 4],
) {
  set_time_limit(2m)
  var work = sunrise()
  work.turn(:range, Dials { ..work.tune().dials, low: range.0, high: range.1 }, 1)
  for seed, press in presses {
    before = copy work
    match press {
      :regrow => work.regrow(seed)
      :lock_bar(pick) => work.toggle_bar(pick % before.tune().bars, seed)
      :unlock_all => work.toggle_locks(
        before.tune().positions().filter(i => before.tune().notes[i].is_locked()),
        seed,
      )
      :same_setting(dial) => work.turn(dial, before.tune().dials, seed)
      :move(is_up) => _ = work.move_tune(if is_up { 1 } else { -1 })
      :take_offer => work.take_offer()
    }

    if in_sight(work.current) == in_sight(before.current) {
      expect work.offer() == before.offer() and trail(work) == trail(before)
    }
  }
}

test "abandoning a run that changed nothing leaves the step before it alone" {
  var work = sunrise()
  work.regrow(2)
  before = copy work.current
  work.pin(1, before.tune().notes[1].pitch, 3)
  work.abandon_run()
  expect work.current == before and work.history.can_undo()
}

// Changes the verse at one place, which has `after_caret` syllables after it.
fn type_at(edit work: Session, syllables: [Text], after_caret: Int) {
  work.end_burst()
  work.reword(Verse.parse(syllables.join(" ")), after_caret, 1)
}

fn all_locked(syllables: [Text]) -> Session {
  words = Verse.parse(syllables.join(" "))
  var work = Session(Song("", edits.compose(words, Dials {}, 1)))
  work.toggle_locks(work.tune().positions(), 1)
  work
}

type Stroke = insert | delete | respell

test "typing in one place after another moves no other syllable's lock" (
  strokes: [(Stroke, Position, Bool); 6],
) {
  set_time_limit(2m)
  var syllables: List<Text> = ["fa", "la", "la", "fa", "la", "la", "la"]
  var work = all_locked(syllables)
  for (stroke, pick, is_fa) in strokes {
    at = pick % syllables.size
    sound: Text = if is_fa { "fa" } else { "la" }
    before = locked_pitches(work.tune())
    after_caret = syllables.size - at - if stroke == :insert { 0 } else { 1 }
    if stroke != :insert { _ = syllables.remove(at) }
    if stroke != :delete { syllables.insert(at, sound) }
    type_at(edit work, syllables, after_caret)

    after = locked_pitches(work.tune())
    expect after[..at] == before[..at]
    expect after.last_items(after_caret) == before.last_items(after_caret)
  }
}

test "two deleted syllables get their locks back, whichever is retyped first" {
  var work = all_locked(["a", "b", "c", "d", "e"])
  before = locked_pitches(work.tune())
  type_at(edit work, ["a", "c", "d", "e"], 3)
  type_at(edit work, ["a", "c", "e"], 1)
  expect work.tune().lock_count() == 3
  if each(false, true) {
    type_at(edit work, ["a", "b", "c", "e"], 2)
    type_at(edit work, ["a", "b", "c", "d", "e"], 1)
  } else {
    type_at(edit work, ["a", "c", "d", "e"], 1)
    type_at(edit work, ["a", "b", "c", "d", "e"], 3)
  }

  expect locked_pitches(work.tune()) == before

  // A lock that has come back doesn't come again.
  type_at(edit work, ["a", "b", "b", "c", "d", "e"], 3)
  expect work.tune().lock_count() == 5
}

// With so few spellings, any two verses share some.
type Sound = fa | la | lo | mi

fn spelled(shapes: [Shape], sounds: [Sound]) -> Verse {
  var syllables = verse_of(shapes).syllables
  for i, sound in sounds { syllables[i].text = sound.name }
  Verse { syllables }
}

test "typing any words of the same shape keeps the locks, and with the same stresses, the tune" (
  shapes: [Shape; 9],
  sounds: ([Sound; 10], [Sound; 10]),
  locked: [Position; 4],
  flipped: Position?,
  meter: Meter,
) {
  set_time_limit(2m)
  first = edits.compose(spelled(shapes, sounds.0), Dials { meter, bounce: 2 }, 1)
  var work = Session(Song("", first))
  work.toggle_locks(locked.map(position => Int(position)), 1)
  before = copy work.tune()

  var words = spelled(shapes, sounds.1)
  if flipped is some(position) { words = words.with_stress_flipped(position) }
  for typed in 1..=10 {
    work.reword(Verse { syllables: words.syllables[..typed] }, 0, 2)
  }

  expect locked_pitches(work.tune()) == locked_pitches(before)
  if flipped is none and first is :found(_) {
    expect work.current.outcome is :found(_) and work.tune().notes == before.notes
  }
}

test "waiting locks go back to their positions when other words fill their gap" {
  var work = all_locked(["a", "b", "c", "d", "e"])
  before = locked_pitches(work.tune())
  type_at(edit work, ["a", "e"], 1)
  type_at(edit work, ["a", "d", "x", "y", "e"], 1)
  expect locked_pitches(work.tune()) == before
}

test "a waiting lock finds its retyped syllable, though the others have shifted" {
  var work = all_locked(["a", "b", "c", "d"])
  before = locked_pitches(work.tune())
  type_at(edit work, ["a", "d"], 1)
  type_at(edit work, ["x", "a", "d"], 2)
  type_at(edit work, ["x", "a", "b", "d"], 1)
  expect locked_pitches(work.tune()) == [none, before[0], before[1], before[3]]
}

test "a line that's cut and pasted elsewhere leaves the other lines their own locks" {
  var work = all_locked(["a b\n", "c d\n", "e f\n"])
  before = locked_pitches(work.tune())
  type_at(edit work, ["c d\n", "e f\n"], 4)
  type_at(edit work, ["c d\n", "e f\n", "a b\n"], 0)
  expect locked_pitches(work.tune())[..4] == before[2..] and work.tune().lock_count() == 4
}
