// Follows each syllable through an edit of the verse, so that its note and its lock can go with it.
import diff
import ./joined
import ./verse { Syllable, Verse, is_between_lines }

// Whether a syllable is plainly the same one in two versions of a verse. It is if they're spelled
// alike from one end as far as that syllable, unless the other end makes it a different one.
pub spec fn is_untouched(earlier: Verse, from: Int, later: Verse, to: Int) -> Bool {
  (before, after) = (earlier.syllables.map(it => it.text), later.syllables.map(it => it.text))
  (head, tail) = (before.common_prefix(after).size, before.common_suffix(after).size)
  is_in_head = from < head or to < head
  is_in_tail = from >= before.size - tail or to >= after.size - tail
  joined.is_all_split(earlier)
    and (is_in_head or is_in_tail)
    and (not is_in_head or from == to)
    and (not is_in_tail or before.size - from == after.size - to)
}

// Whether syllables were just added or removed, at the place that has this many after it.
pub spec fn is_spliced_at(earlier: Verse, later: Verse, after_caret: Int) -> Bool {
  (before, after) = (earlier.syllables.map(it => it.text), later.syllables.map(it => it.text))
  joined.is_all_split(earlier)
    and 0 <= after_caret <= before.common_suffix(after).size
    and min(before.size, after.size) - after_caret <= before.common_prefix(after).size
}

// For each syllable of the later verse, the position that it had in the earlier, or none if it's
// new. In a verse of the same shape, none has moved, whatever the spelling. `after_caret` counts
// the syllables that follow the place where the change was typed.
pub fn origins(earlier: Verse, later: Verse, after_caret: Int) -> List<Int?> {
  claim result.size == later.syllables.size
  claim if later.is_shaped_like(earlier) {
    every to, origin in result { origin == to }
  }

  claim every to in 0..later.syllables.size {
    every from in 0..earlier.syllables.size {
      if is_untouched(earlier, from, later, to) { result[to] == from }
    }
  }

  // However the words repeat, those on each side of the caret are matched with themselves.
  claim if is_spliced_at(earlier, later, after_caret) {
    every to, origin in result {
      if to >= later.syllables.size - after_caret {
        origin == to + earlier.syllables.size - later.syllables.size
      } else if to < earlier.syllables.size - after_caret {
        origin == to
      }
    }
  }

  if later.is_shaped_like(earlier) or later.is_spelled_like(earlier) {
    return List.filled_by(later.syllables.size, i => some(i))
  }

  origins_by_spelling(earlier, later, after_caret)
}

// The same, but spelling counts even between verses of the same shape. A verse that has joined
// syllables is followed by way of its pieces.
pub fn origins_by_spelling(earlier: Verse, later: Verse, after_caret: Int) -> List<Int?> {
  if joined.is_all_split(earlier) {
    return follow(earlier.syllables, later.syllables, after_caret)
  }

  pieces = joined.split(earlier)
  if pieces.have_shape_of(later) {
    return List.filled_by(later.syllables.size, i => pieces.origins[i])
  }

  follow(pieces.syllables, later.syllables, after_caret).map(piece => pieces.origins[try piece])
}

// A syllable that replaces another takes over its position, so mending a typo keeps the note.
fn follow(earlier: [Syllable], later: [Syllable], after_caret: Int) -> List<Int?> {
  (before, after) = (earlier.map(it => it.text), later.map(it => it.text))

  // The unchanged ends are matched first, since a diff of "la la la" may slide along by one.
  longer = if after.size > before.size { later } else { earlier }
  head = unchanged_head(before, after, longer, after_caret)
  tail = before[head..].common_suffix(after[head..]).size
  middle = match_up(before[head..before.size - tail], after[head..after.size - tail])
  List.filled_by(head, i => some(i))
    + middle.map(origin => origin.map(i => head + i))
    + List.filled_by(tail, i => some(before.size - tail + i))
}

// How many syllables come before the change. If repeated words leave that in doubt, the caret
// settles it. If it can't, as after a paste over the verse, whole lines are taken to come or go.
fn unchanged_head(before: [Text], after: [Text], longer: [Syllable], after_caret: Int) -> Int {
  most = before.common_prefix(after).size
  least = min(before.size, after.size) - before.common_suffix(after).size
  at_caret = min(before.size, after.size) - after_caret
  if least <= at_caret <= most { return at_caret }

  extra = (before.size - after.size).abs()
  for head in reverse least..most + 1 {
    if is_between_lines(longer, head) and is_between_lines(longer, head + extra) { return head }
  }

  most
}

fn match_up(before: [Text], after: [Text]) -> List<Int?> {
  var found = List<Int?>.filled(after.size, none)
  var replaced = Deque<Int>()
  for change in diff.items(before, after) {
    match change {
      :removed(from) => replaced.push_back(from)
      :added(to) => found[to] = replaced.pop_front()
      :same(from, to) => {
        found[to] = from
        replaced.clear()
      }
    }
  }

  found
}
