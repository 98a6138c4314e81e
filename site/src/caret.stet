// Tells whether someone has gone on typing in one place, and what they typed over.

// What's on each side of a field's caret, just after a change.
pub data Caret { before: Text, after: Text }

// `at` counts bytes.
pub fn Caret.new(text: Str, at: Int) -> Caret { Caret { before: text[..at], after: text[at..] } }

// Typing on or backspacing leaves what's after the caret alone, and deleting leaves what's before.
pub fn Caret.goes_on_from(self, last: Caret) -> Bool {
  @after == last.after or (@before == last.before and @after.size < last.after.size)
}

// The stretch of a field's text that one change deleted or replaced.
pub fn typed_over(earlier: [u8], later: [u8]) -> Text {
  head = earlier.common_prefix(later).size
  tail = earlier[head..].common_suffix(later[head..]).size
  earlier[head..earlier.size - tail].utf8_lossy()
}
