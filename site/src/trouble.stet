// Puts a search's snags into words, and the reason why a tune can't be moved.
import ./music/draft { Draft }
import ./music/partners
import ./music/pitch { Interval, Key, Pitch, Sung }
import ./search/outcome { Stuck }
import ./song { Song }

pub fn headline(stuck: Stuck) -> Text {
  kept = if stuck.draft.lock_count() > 0 { " Your locks are kept." } else { "" }
  "The search gave up at {name_bars(stuck.bars(), stuck.draft)}.{kept}"
}

// What to do about the first snag. The others get their turn once that's mended.
pub fn advice(stuck: Stuck, theirs: Song) -> Text {
  tune = stuck.draft
  snag = stuck.snags[0]
  words = listed(snag.notes.map(i => quoted(tune, i)))
  bars = name_bars(outcome.bars_of(tune, snag.notes), tune)
  if tune.dials.reach().is_empty() {
    stranded = if snag.cause == :out_of_range {
      " In {bars}, {stranded_lock(theirs, snag.notes[0])}."
    } else {
      ""
    }

    return "No pitch is within everyone's reach.{stranded} Change a range or an octave."
  }

  match snag.cause {
    :out_of_range =>
      "In {bars}, {stranded_lock(theirs, snag.notes[0])}. Unlock it, move it or widen the range."
    :clash => "In {bars}, {clashing_locks(theirs, snag.notes[0], snag.notes[1])}"
    :boxed_in => "Nothing was found to go with {words} in {bars}. Free a lock there, widen the range or allow more intervals."
    :too_tight => "No notes were found that agree. Allow more intervals, widen the range, or change the singers or the gap."
  }
}

// A move keeps every interval, so a finished tune can only be stopped by its highest or lowest
// note.
pub fn refusal(theirs: Song, semitones: Int) -> Text {
  if theirs.outcome is :stuck(_) { return "Only a finished tune can be moved." }

  tune = theirs.tune()
  furthest = tune.positions().max_by(note => tune.notes[note].pitch * semitones)
    else panic("a tune has notes")
  word = "“{tune.verse.syllables[furthest].lyric()}”"
  (way, beyond) = if semitones > 0 { ("higher", "above A5") } else { ("lower", "below G2") }
  reason = match Pitch.of(tune.notes[furthest].pitch + semitones) {
    some(written) => "On {word}, {strains(theirs, written, tune.dials.key.moved(semitones))}"
    none => "{word} would be written {beyond}, and the score stays within G2–A5"
  }

  "The tune can't go {way}. {reason}."
}

fn stranded_lock(theirs: Song, note: Int) -> Text {
  tune = theirs.tune()
  (written, key) = (tune.notes[note].pitch, tune.dials.key)
  "{quoted(tune, note)} is locked on {key.spell(written)}, so {strains(theirs, written, key)}"
}

// Says who can't reach a written pitch, and what they'd sing, spelled in this key.
fn strains(theirs: Song, written: Pitch, key: Key) -> Text {
  setting = theirs.tune().dials
  var singers_by_strain = Map<Text, List<Int>>()
  for singer in setting.everyone() {
    if setting.can_sing(singer, written) { continue }
    (voice, heard) = (setting.voice(singer), setting.sung(singer, written))
    limit = if heard > voice.high {
      "above their highest note, {setting.key.spell(voice.high)}"
    } else {
      "below their lowest note, {setting.key.spell(voice.low)}"
    }

    singers_by_strain.get_or_insert("{key.spell(heard)}, {limit}", []).push(singer)
  }

  singers_by_strain
    .map((strain, singers) => "{name_singers(theirs, singers)} would sing {strain}")
    .join(", and ")
}

// A singer, and the pitch that they'd sing for a note.
data Sound { singer: Int, note: Int, pitch: Sung }

fn clashing_locks(theirs: Song, one: Int, other: Int) -> Text {
  tune = theirs.tune()
  clashes = partners.singers_of(tune, one, other)
    .map(((singer, partner)) => (sound_of(tune, singer, one), sound_of(tune, partner, other)))
    .filter(((a, b)) => not tune.dials.allows(a.pitch, b.pitch))
    .map(((a, b)) => if a.pitch <= b.pitch { (a, b) } else { (b, a) })
  heard = clashes.map(((low, high)) => pitch.interval(low.pitch, high.pitch))

  (low, high) = clashes[0]
  relation = if heard[0] == :unison {
    "makes {heard[0].phrase} with"
  } else {
    "is {heard[0].phrase} below"
  }

  first = "{name_sound(theirs, low)} on {quoted(tune, low.note)} {relation} {name_sound(theirs, high)} on {quoted(tune, high.note)}"
  others = clashes[1..].map(((a, b)) => "{name_sound(theirs, a)} and {name_sound(theirs, b)}")
  rest = if others.is_empty() { "" } else { " So do {others.join(", and ")}." }
  wanted = Interval.all.filter(it => heard.has(it)).map(it => it.label.lower_ascii())
  "two locks clash: {first}.{rest} Move or unlock one, or allow {listed(wanted)}."
}

fn sound_of(tune: Draft, singer: Int, note: Int) -> Sound {
  Sound { singer, note, pitch: tune.dials.sung(singer, tune.notes[note].pitch) }
}

fn name_sound(theirs: Song, sound: Sound) -> Text {
  "{name_singers(theirs, [sound.singer])}'s {theirs.tune().dials.key.spell(sound.pitch)}"
}

fn name_singers(theirs: Song, singers: [Int]) -> Text {
  if singers.size > 1 and singers.all(singer => theirs.name_of(singer) is none) {
    return "singers {listed(singers.map(singer => "{singer + 1}"))}"
  }

  listed(singers.map(singer => theirs.name_or_number(singer, is_mid_sentence: true)))
}

fn quoted(tune: Draft, note: Int) -> Text { "“{tune.verse.syllables[note].text}”" }

fn name_bars(bars: [Int], tune: Draft) -> Text {
  if bars.size == tune.bars and bars.size > 2 { return "all {bars.size} bars" }
  "{if bars.size == 1 { "bar" } else { "bars" }} {listed(bars.map(bar => "{bar + 1}"))}"
}

fn listed(items: [Text]) -> Text {
  if items.size < 2 { return items.join("") }
  "{items[..items.size - 1].join(", ")} and {items[items.size - 1]}"
}

expect listed(["1", "3", "5"]) == "1, 3 and 5"
