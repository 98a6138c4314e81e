// Tells from a field's text alone whether someone has gone on typing in one place.

// Whether the change from `now` to `next` is somewhere other than the one from `earlier` to `now`.
pub fn has_moved(earlier: Str, now: Str, next: Str) -> Bool {
  (first_end, last_end) = ends_of_change(now, earlier)
  (_, next_end) = ends_of_change(now, next)
  last_end < start_of_change(now, next) or next_end < first_end
}

// Where letters repeat, a change could have been made in several places. This is the first byte of
// `text` at which it could start.
fn start_of_change(text: [u8], other: [u8]) -> Int {
  min(text.common_prefix(other).size, min(text.size, other.size) - text.common_suffix(other).size)
}

// The first and last at which it could end.
fn ends_of_change(text: [u8], other: [u8]) -> (Int, Int) {
  (head, tail) = (text.common_prefix(other).size, text.common_suffix(other).size)
  (text.size - tail, text.size - min(tail, min(text.size, other.size) - head))
}

test "typing on, backspacing and deleting all stay in one place" {
  expect not has_moved("a z", "a bz", each("a bcz", "a z", "a b"))
  expect not has_moved("a bc z", "a b z", each("a  z", "a bd z"))
}

test "a doubled letter doesn't look like a move" {
  expect not has_moved("la", "lla", each("lola", "lloa"))
}

test "going to another word, or to the other end of this one, is a move" {
  expect has_moved("a te z", "a tea z", each("tea z", "a stea z", "a tea zz"))
}
