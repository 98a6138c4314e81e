// Tells whether someone has gone on typing in one place.

// What's on each side of a field's caret, just after a change.
pub data Caret { before: Text, after: Text }

// `at` counts bytes.
pub fn Caret.new(text: Str, at: Int) -> Caret { Caret { before: text[..at], after: text[at..] } }

// Typing on or backspacing leaves what's after the caret alone, and deleting leaves what's before.
pub fn Caret.goes_on_from(self, last: Caret) -> Bool {
  @after == last.after or (@before == last.before and @after.size < last.after.size)
}
