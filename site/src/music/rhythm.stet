// Gives a verse its rhythm. Each stressed syllable lands on a strong beat, and each line fills an
// even number of feet, so that it ends at a bar line.
import random { Rng }
import ./dials { Dials, Meter, foot }
import ./draft { Draft, Note }
import ./verse { Verse }

// A run of syllables that share a fixed stretch of time, which is usually a foot. The groups depend
// only on the verse and the meter, so a note never changes bars when the tune is regrown.
data Group { size: Int, ticks: Int }

const longest_upbeat = 2

// Whether a draft is timed as `lay_out` would time its verse.
pub spec fn is_laid_out(tune: Draft) -> Bool {
  is_timing(tune.verse, tune.dials.meter, tune.bars, starts_of(tune.notes), lengths_of(tune.notes))
}

spec fn is_timing(words: Verse, meter: Meter, bars: Int, starts: [Int], lengths: [Int]) -> Bool {
  opaque
  (upbeat, groups) = scan(words, meter)
  fills_groups(lengths, groups, meter)
    and bars == lengths.sum() / (meter.feet * foot)
    and starts.size == lengths.size
    and every i, start in starts { start == lengths[..i].sum() - upbeat }
}

pub spec fn starts_of(notes: [Note]) -> [Int] { notes.map(note => note.start) }

pub spec fn lengths_of(notes: [Note]) -> [Int] { notes.map(note => note.length) }

// The lengths are a rhythm for each group in turn.
spec fn fills_groups(lengths: [Int], groups: [Group], meter: Meter) -> Bool {
  lengths.size == notes_before(groups, groups.size)
    and every at in 0..groups.size { fills_group(lengths, groups, at, meter) }
}

spec fn fills_group(lengths: [Int], groups: [Group], at: Int, meter: Meter) -> Bool {
  require 0 <= at < groups.size

  from = notes_before(groups, at)
  to = from + groups[at].size
  0 <= from <= to <= lengths.size and is_rhythm_for(groups[at], meter, lengths[from..to])
}

spec fn notes_before(groups: [Group], at: Int) -> Int {
  require 0 <= at <= groups.size

  groups[..at].sum(group => group.size)
}

spec fn is_rhythm_for(group: Group, meter: Meter, lengths: [Int]) -> Bool {
  opaque

  claim if result { lengths.sum() == group.ticks }

  if lengths.sum() != group.ticks { return false }
  if group.size == 1 or group.ticks != foot { return lengths == run_up(group, meter) }
  (any choice in even_rhythms(meter, group.size) { lengths == choice })
    or any choice in bouncy_rhythms(meter, group.size) { lengths == choice }
}

// Times one note for each syllable. A group keeps the rhythm that it had, so long as that still
// fits and its notes aren't all seeds.
pub fn lay_out(words: Verse, setting: Dials, earlier: [Note], edit rng: Rng) -> Draft {
  require earlier.size == words.syllables.size
  claim result.verse == words and result.dials == setting
  claim every i, note in earlier {
    result.notes[i].pitch == note.pitch and result.notes[i].standing == note.standing
  }

  claim is_laid_out(result)

  // If the lengths come from a draft with these stresses in this meter, only seeds can move.
  claim every source: Draft {
    if has_timing_of(source, words, setting.meter, earlier) {
      result.bars == source.bars and every i, note in earlier {
        note.standing == :seed or result.notes[i].has_time_of(source.notes[i])
      }
    }
  }

  (upbeat, groups) = scan(words, setting.meter)
  lengths = choose_lengths(groups, earlier, setting, edit rng)
  notes = List.filled_by(earlier.size, i => Note {
    ..earlier[i],
    start: lengths[..i].sum() - upbeat,
    length: lengths[i],
  })

  Draft { verse: words, dials: setting, bars: lengths.sum() / setting.bar_ticks(), notes }
}

pub spec fn has_timing_of(source: Draft, words: Verse, meter: Meter, notes: [Note]) -> Bool {
  is_laid_out(source)
    and source.verse.stresses() == words.stresses()
    and source.dials.meter == meter
    and lengths_of(source.notes) == lengths_of(notes)
}

fn choose_lengths(groups: [Group], earlier: [Note], setting: Dials, edit rng: Rng) -> List<Int> {
  spec had = lengths_of(earlier)
  claim result.size <= earlier.size and fills_groups(result, groups, setting.meter)
  claim if fills_groups(had, groups, setting.meter) {
    result.size == had.size and only_seeds_move(earlier, result)
  }

  var lengths = List<Int>()
  for at, group in groups {
    invariant lengths.size <= earlier.size and lengths.size == notes_before(groups, at)
    invariant if fills_groups(had, groups, setting.meter) { only_seeds_move(earlier, lengths) }

    members = earlier[lengths.size..lengths.size + group.size]
    lengths.extend(choose_rhythm(group, members, setting, edit rng))
  }

  lengths
}

spec fn only_seeds_move(earlier: [Note], lengths: [Int]) -> Bool {
  had = lengths_of(earlier)
  lengths.size <= had.size
    and lengths.sum() == had[..lengths.size].sum()
    and every i, length in lengths {
      earlier[i].standing == :seed or (length == had[i] and lengths[..i].sum() == had[..i].sum())
    }
}

// Returns the ticks that come before the first bar line, and the groups.
fn scan(words: Verse, meter: Meter) -> (Int, List<Group>) {
  lines = words.stresses()
  upbeats = lines.map(stresses => upbeat_of(stresses, meter))
  var groups = List<Group>()
  for i, stresses in lines {
    if upbeats[i].size > 0 { groups.push(upbeats[i]) }
    groups.append(feet_of(stresses[upbeats[i].size..], meter))

    // The next line's upbeat takes its time from the end of this one.
    groups[groups.size - 1].ticks -= upbeats[(i + 1) % lines.size].ticks
  }

  (upbeats[0].ticks, groups)
}

// The light syllables that lead up to a line's first strong beat.
fn upbeat_of(stresses: [Bool], meter: Meter) -> Group {
  light = stresses.find(true) else 0
  size = if light <= longest_upbeat { light } else { light % 2 }
  Group { size, ticks: short_note(meter) * if meter == :walking { size } else { min(size, 1) } }
}

fn feet_of(stresses: [Bool], meter: Meter) -> List<Group> {
  var runs = List<Int>()
  for is_stressed in stresses {
    if is_stressed or runs.is_empty() { runs.push(0) }
    runs[runs.size - 1] += 1
  }

  var feet = runs.flat_map(run => split_run(run, meter)).map(size => Group { size, ticks: foot })
  if feet.size % 2 == 0 { return feet }

  // The line's last syllable fills the spare foot.
  last = feet.size - 1
  if feet[last].size == 1 {
    feet[last].ticks += foot
  } else {
    feet[last].size -= 1
    feet.push(Group { size: 1, ticks: foot })
  }

  feet
}

// A run that's too long to sing in one foot is sung in pairs.
fn split_run(run: Int, meter: Meter) -> List<Int> {
  most = if meter == :skipping { 3 } else { 4 }
  if run <= most { return [run] }
  List.filled(run / 2, 2) + List.filled(run % 2, 1)
}

fn short_note(meter: Meter) -> Int {
  if meter == :walking { foot / 4 } else { foot / 3 }
}

fn choose_rhythm(group: Group, earlier: [Note], setting: Dials, edit rng: Rng) -> List<Int> {
  require 1 <= group.size <= 4
  claim result.size == group.size and is_rhythm_for(group, setting.meter, result)
  claim if is_rhythm_for(group, setting.meter, lengths_of(earlier)) {
    result == lengths_of(earlier) or every note in earlier { note.standing == :seed }
  }

  if group.size == 1 or group.ticks != foot { return run_up(group, setting.meter) }

  even = even_rhythms(setting.meter, group.size)
  bouncy = bouncy_rhythms(setting.meter, group.size)
  had = earlier.map(note => note.length)
  if earlier.any(note => note.standing != :seed) and (even.has(had) or bouncy.has(had)) {
    return had
  }

  choices = if rng.below(4) < setting.bounce { bouncy } else { even }
  choices[rng.below(choices.size)]
}

// Quick notes, and then one that takes the time that's left.
fn run_up(group: Group, meter: Meter) -> List<Int> {
  short = short_note(meter)
  quick = if group.size * short <= group.ticks { short } else { short / 2 }
  List.filled(group.size - 1, quick) + [group.ticks - (group.size - 1) * quick]
}

table even_rhythms(meter: Meter, size: Int) -> List<List<Int>> {
  :walking | 2 => [[12, 12]]
  :walking | 3 => [[12, 6, 6], [6, 6, 12]]
  :walking | _ => [[6, 6, 6, 6]]
  _        | 2 => [[16, 8]]
  _        | 3 => [[8, 8, 8]]
  _        | _ => [[8, 4, 4, 8], [8, 8, 4, 4]]
}

table bouncy_rhythms(meter: Meter, size: Int) -> List<List<Int>> {
  :walking | 2 => [[18, 6]]
  :walking | 3 => [[12, 9, 3], [9, 3, 12]]
  :walking | _ => [[9, 3, 6, 6], [9, 3, 9, 3]]
  _        | 2 => [[20, 4], [8, 16]]
  _        | 3 => [[12, 4, 8]]
  _        | _ => [[12, 4, 4, 4]]
}
