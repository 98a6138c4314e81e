// A verse is typed with a hyphen between syllables and a star on each stressed one, as in
// "*Light the *lan-tern". This reads one and writes it back, and following.stet follows its edits.
import unicode

// More than this can't be read round one circle.
pub const most_syllables = 80
pub const longest_syllable = 14

// What comes after a syllable.
pub table Break | typed: Str {
  hyphen        | "-"
  space         | " "
  line          | "\n"
}

pub data Syllable { text: Text, is_stressed: Bool, after: Break }

pub data Verse { syllables: List<Syllable> } where 1 <= syllables.size <= most_syllables

pub type Mistake = empty | too_many(count: Int) | unsplit(word: Text)

pub fn Mistake.advice(self) -> Text {
  match self {
    :empty => "Type a few words to sing."
    :too_many(count) => "That's {count} syllables, and the circle holds {most_syllables}."
    :unsplit(word) => "“{word}…” is too long for one note, so split it with hyphens."
  }
}

pub fn Verse.parse(text: Str) -> Verse fails Mistake { Verse.parse_plain(with_plain_breaks(text)) }

// Splits only at "-" and at spaces, which are all that `typed` writes between syllables.
pub fn Verse.parse_plain(text: Str) -> Verse fails Mistake {
  syllables = parse_lines(text)
  if syllables.is_empty() { fail Mistake.empty }
  if syllables.size > most_syllables { fail Mistake.too_many(syllables.size) }
  if syllables.first_where(it => it.text.char_count() > longest_syllable) is some(long) {
    fail Mistake.unsplit(unicode.first_graphemes(long.text, longest_syllable))
  }

  Verse { syllables }
}

// These take any text, even one that's empty or too long for a verse.
pub fn syllables_in(text: Str) -> List<Syllable> { parse_lines(with_plain_breaks(text)) }

pub fn count_syllables(text: Str) -> Int { syllables_in(text).size }

fn parse_lines(text: Str) -> List<Syllable> { text.lines().flat_map(line => parse_line(line)) }

fn parse_line(line: Str) -> List<Syllable> {
  var syllables = List<Syllable>()
  for word in unicode.words(line) {
    for piece in word.split('-') {
      text = piece.replace("*", "")
      if can_be_sung(text) {
        syllables.push(Syllable { text, is_stressed: piece.has('*'), after: :hyphen })
      } else if edit syllables.last() is some(previous) {
        // Punctuation that stands alone gets no note, so it joins the syllable before it.
        previous.text.add(text)
      }
    }

    if edit syllables.last() is some(last) { last.after = :space }
  }

  if edit syllables.last() is some(last) { last.after = :line }
  syllables
}

fn can_be_sung(text: Str) -> Bool {
  for c in text.chars {
    if is_sung(c) { return true }
  }

  false
}

fn is_sung(c: Char) -> Bool { unicode.is_letter(c) or unicode.is_digit(c) or c == '&' }

// Writes each kind of hyphen as "-", and puts a space after a dash that's between two syllables.
fn with_plain_breaks(text: Str) -> Text {
  var plain = ""
  for line in text.lines() {
    var gap = "", has_begun = false
    for c in unicode.words(line).join(" ").chars {
      if not is_sung(c) {
        gap.push_char(if c is '\u{2010}' | '\u{2011}' | '\u{ad}' { '-' } else { c })
        continue
      }

      plain.add(if has_begun { with_space_after_dash(gap) } else { gap })
      plain.push_char(c)
      gap = ""
      has_begun = true
    }

    plain.add("{gap}\n")
  }

  plain
}

// `gap` is all that stands between two letters.
fn with_space_after_dash(gap: Str) -> Text {
  var through_dash = "", rest = ""
  for c in gap.chars {
    rest.push_char(c)
    if c is '–' | '—' | '…' { through_dash.add(replace(edit rest, "")) }
  }

  if through_dash.is_empty() or rest.has(' ') { return gap }

  // In "sky *—the", the star stays with "the" although the dash leaves it.
  lead_in = through_dash.replace("-", " ").cut_last(' ').1 else ""
  "{through_dash} {if lead_in.has('*') { "*" } else { "" }}{rest}"
}

// The verse as someone would type it.
pub fn Verse.typed(self) -> Text {
  pieces = @syllables.map(it => "{if it.is_stressed { "*" } else { "" }}{it.text}{it.after.typed}")
  pieces.join("").trim()
}

// The syllable as a score prints it, with a hyphen if its word goes on.
pub fn Syllable.lyric(self) -> Text {
  if @after == :hyphen { "{@text}-" } else { @text }
}

pub fn is_between_lines(syllables: [Syllable], position: Int) -> Bool {
  position == 0 or syllables[position - 1].after == :line
}

// The positions of each line's syllables.
pub fn Verse.lines(self) -> List<List<Int>> {
  var lines = List<List<Int>>()
  for i in 0..@syllables.size {
    if is_between_lines(@syllables, i) { lines.push([]) }
    lines[lines.size - 1].push(i)
  }

  lines
}

// Which of each line's syllables are stressed. The rhythm depends on nothing else in a verse.
pub fn Verse.stresses(self) -> List<List<Bool>> {
  @lines().map(line => line.map(i => @syllables[i].is_stressed))
}

// Whether they have as many lines, and as many syllables on each.
pub fn Verse.is_shaped_like(self, other: Verse) -> Bool {
  @syllables.size == other.syllables.size and @lines() == other.lines()
}

pub fn Verse.is_spelled_like(self, other: Verse) -> Bool {
  @syllables.map(it => it.text) == other.syllables.map(it => it.text)
}

pub fn Verse.with_stress_flipped(self, position: Int) -> Verse {
  claim result.is_spelled_like(self)

  var syllables = @syllables
  syllables[position].is_stressed = not syllables[position].is_stressed
  Verse { syllables }
}
