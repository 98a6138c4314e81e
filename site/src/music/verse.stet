// A verse is typed with a hyphen between syllables and a star on each stressed one, as in
// "*Light the *lan-tern".
import diff
import unicode

// More than this can't be read round one circle.
pub const most_syllables = 80
pub const longest_syllable = 14

// What comes after a syllable.
pub table Break | typed: Str {
  hyphen        | "-"
  space         | " "
  line          | "\n"
}

pub data Syllable { text: Text, is_stressed: Bool, after: Break }

pub data Verse { syllables: List<Syllable> } where 1 <= syllables.size <= most_syllables

pub type Mistake = empty | too_many(count: Int) | unsplit(word: Text)

pub fn Mistake.advice(self) -> Text {
  match self {
    :empty => "Type a few words to sing."
    :too_many(count) => "That's {count} syllables, and the circle holds {most_syllables}."
    :unsplit(word) => "“{word}…” is too long for one note, so split it with hyphens."
  }
}

pub fn Verse.parse(text: Str) -> Verse fails Mistake { Verse.parse_plain(with_plain_breaks(text)) }

// Splits only at "-" and at spaces, which are all that `typed` writes between syllables.
pub fn Verse.parse_plain(text: Str) -> Verse fails Mistake {
  syllables = parse_lines(text)
  if syllables.is_empty() { fail Mistake.empty }
  if syllables.size > most_syllables { fail Mistake.too_many(syllables.size) }
  if syllables.first_where(it => it.text.char_count() > longest_syllable) is some(long) {
    fail Mistake.unsplit(unicode.first_graphemes(long.text, longest_syllable))
  }

  Verse { syllables }
}

pub fn count_syllables(text: Str) -> Int { parse_lines(with_plain_breaks(text)).size }

fn parse_lines(text: Str) -> List<Syllable> { text.lines().flat_map(line => parse_line(line)) }

fn parse_line(line: Str) -> List<Syllable> {
  var syllables = List<Syllable>()
  for word in unicode.words(line) {
    for piece in word.split('-') {
      text = piece.replace("*", "")
      if can_be_sung(text) {
        syllables.push(Syllable { text, is_stressed: piece.has('*'), after: :hyphen })
      } else if edit syllables.last() is some(previous) {
        // Punctuation that stands alone gets no note, so it joins the syllable before it.
        previous.text.add(text)
      }
    }

    if edit syllables.last() is some(last) { last.after = :space }
  }

  if edit syllables.last() is some(last) { last.after = :line }
  syllables
}

fn can_be_sung(text: Str) -> Bool {
  for c in text.chars {
    if is_sung(c) { return true }
  }

  false
}

fn is_sung(c: Char) -> Bool { unicode.is_letter(c) or unicode.is_digit(c) or c == '&' }

// Writes each kind of hyphen as "-", and puts a space after a dash that's between two syllables.
fn with_plain_breaks(text: Str) -> Text {
  var plain = ""
  for line in text.lines() {
    var gap = "", has_begun = false
    for c in unicode.words(line).join(" ").chars {
      if not is_sung(c) {
        gap.push_char(if c is '\u{2010}' | '\u{2011}' | '\u{ad}' { '-' } else { c })
        continue
      }

      plain.add(if has_begun { with_space_after_dash(gap) } else { gap })
      plain.push_char(c)
      gap = ""
      has_begun = true
    }

    plain.add("{gap}\n")
  }

  plain
}

// `gap` is all that stands between two letters.
fn with_space_after_dash(gap: Str) -> Text {
  var through_dash = "", rest = ""
  for c in gap.chars {
    rest.push_char(c)
    if c is '–' | '—' | '…' { through_dash.add(replace(edit rest, "")) }
  }

  if through_dash.is_empty() or rest.has(' ') { return gap }

  // In "sky *—the", the star stays with "the" although the dash leaves it.
  lead_in = through_dash.replace("-", " ").cut_last(' ').1 else ""
  "{through_dash} {if lead_in.has('*') { "*" } else { "" }}{rest}"
}

// The verse as someone would type it.
pub fn Verse.typed(self) -> Text {
  pieces = @syllables.map(it => "{if it.is_stressed { "*" } else { "" }}{it.text}{it.after.typed}")
  pieces.join("").trim()
}

// The syllable as a score prints it, with a hyphen if its word goes on.
pub fn Syllable.lyric(self) -> Text {
  if @after == :hyphen { "{@text}-" } else { @text }
}

// The positions of each line's syllables.
pub fn Verse.lines(self) -> List<List<Int>> {
  var lines = List<List<Int>>()
  for i in 0..@syllables.size {
    if is_between_lines(@syllables, i) { lines.push([]) }
    lines[lines.size - 1].push(i)
  }

  lines
}

// Which of each line's syllables are stressed. The rhythm depends on nothing else in a verse.
pub fn Verse.stresses(self) -> List<List<Bool>> {
  @lines().map(line => line.map(i => @syllables[i].is_stressed))
}

// Whether they have as many lines, and as many syllables on each.
pub fn Verse.is_shaped_like(self, other: Verse) -> Bool {
  @syllables.size == other.syllables.size and @lines() == other.lines()
}

pub fn Verse.is_spelled_like(self, other: Verse) -> Bool {
  @syllables.map(it => it.text) == other.syllables.map(it => it.text)
}

// The syllables that typing the verse would give.
fn Verse.pieces(self) -> List<Syllable> { parse_lines(with_plain_breaks(@typed())) }

// This is false of a verse that an earlier version saved with "sky—the" on one note.
fn Verse.is_split(self) -> Bool {
  @pieces().map(it => it.text) == @syllables.map(it => it.text)
}

pub fn Verse.with_stress_flipped(self, position: Int) -> Verse {
  claim result.is_spelled_like(self)

  var syllables = @syllables
  syllables[position].is_stressed = not syllables[position].is_stressed
  Verse { syllables }
}

// Whether a syllable is plainly the same one in two versions of a verse. It is if they're spelled
// alike from one end as far as that syllable, unless the other end makes it a different one.
pub spec fn is_untouched(earlier: Verse, from: Int, later: Verse, to: Int) -> Bool {
  (before, after) = (earlier.syllables.map(it => it.text), later.syllables.map(it => it.text))
  (head, tail) = (before.common_prefix(after).size, before.common_suffix(after).size)
  is_in_head = from < head or to < head
  is_in_tail = from >= before.size - tail or to >= after.size - tail
  earlier.is_split()
    and (is_in_head or is_in_tail)
    and (not is_in_head or from == to)
    and (not is_in_tail or before.size - from == after.size - to)
}

// Whether syllables were just added or removed, at the place that has this many after it.
pub spec fn is_spliced_at(earlier: Verse, later: Verse, after_caret: Int) -> Bool {
  (before, after) = (earlier.syllables.map(it => it.text), later.syllables.map(it => it.text))
  earlier.is_split()
    and 0 <= after_caret <= before.common_suffix(after).size
    and min(before.size, after.size) - after_caret <= before.common_prefix(after).size
}

// For each syllable, the position that it had in an earlier version of the verse, or none if it's
// new. In a verse of the same shape, none has moved, whatever the spelling. `after_caret` counts
// the syllables that follow the place where the change was typed.
pub fn Verse.origins_in(self, earlier: Verse, after_caret: Int) -> List<Int?> {
  claim result.size == @syllables.size
  claim if @is_shaped_like(earlier) {
    every to, origin in result { origin == to }
  }

  claim every to in 0..@syllables.size {
    every from in 0..earlier.syllables.size {
      if is_untouched(earlier, from, self, to) { result[to] == from }
    }
  }

  // However the words repeat, those on each side of the caret are matched with themselves.
  claim if is_spliced_at(earlier, self, after_caret) {
    every to, origin in result {
      if to >= @syllables.size - after_caret {
        origin == to + earlier.syllables.size - @syllables.size
      } else if to < earlier.syllables.size - after_caret {
        origin == to
      }
    }
  }

  if @is_shaped_like(earlier) or @is_spelled_like(earlier) {
    return List.filled_by(@syllables.size, i => some(i))
  }

  @origins_by_spelling(earlier, after_caret)
}

// Typing splits every joined syllable, wherever it is. Its first piece takes over its position.
pub fn Verse.origins_by_spelling(self, earlier: Verse, after_caret: Int) -> List<Int?> {
  if earlier.is_split() { return follow(earlier.syllables, @syllables, after_caret) }

  var origins = List<Int?>()
  for i, joined in earlier.syllables {
    for piece in 0..count_syllables(joined.text) {
      origins.push(if piece == 0 { i } else { none })
    }
  }

  // There may be more pieces than a Verse can hold.
  pieces = earlier.pieces()
  if pieces.size == @syllables.size and @is_shaped_like(Verse { syllables: pieces }) {
    return List.filled_by(pieces.size, piece => origins[piece])
  }

  follow(pieces, @syllables, after_caret).map(piece => origins[try piece])
}

// A syllable that replaces another takes over its position, so mending a typo keeps the note.
fn follow(earlier: [Syllable], later: [Syllable], after_caret: Int) -> List<Int?> {
  (before, after) = (earlier.map(it => it.text), later.map(it => it.text))

  // The unchanged ends are matched first, since a diff of "la la la" may slide along by one.
  longer = if after.size > before.size { later } else { earlier }
  head = unchanged_head(before, after, longer, after_caret)
  tail = before[head..].common_suffix(after[head..]).size
  middle = match_up(before[head..before.size - tail], after[head..after.size - tail])
  List.filled_by(head, i => some(i))
    + middle.map(origin => origin.map(i => head + i))
    + List.filled_by(tail, i => some(before.size - tail + i))
}

// How many syllables come before the change. If repeated words leave that in doubt, the caret
// settles it. If it can't, as after a paste over the verse, whole lines are taken to come or go.
fn unchanged_head(before: [Text], after: [Text], longer: [Syllable], after_caret: Int) -> Int {
  most = before.common_prefix(after).size
  least = min(before.size, after.size) - before.common_suffix(after).size
  at_caret = min(before.size, after.size) - after_caret
  if least <= at_caret <= most { return at_caret }

  extra = (before.size - after.size).abs()
  for head in reverse least..most + 1 {
    if is_between_lines(longer, head) and is_between_lines(longer, head + extra) { return head }
  }

  most
}

fn is_between_lines(syllables: [Syllable], position: Int) -> Bool {
  position == 0 or syllables[position - 1].after == :line
}

fn match_up(before: [Text], after: [Text]) -> List<Int?> {
  var origins = List<Int?>.filled(after.size, none)
  var replaced = Deque<Int>()
  for change in diff.items(before, after) {
    match change {
      :removed(from) => replaced.push_back(from)
      :added(to) => origins[to] = replaced.pop_front()
      :same(from, to) => {
        origins[to] = from
        replaced.clear()
      }
    }
  }

  origins
}
