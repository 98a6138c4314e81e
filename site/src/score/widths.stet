// Guesses how wide a text is, in ems, since the page can't tell which font a device will use. There
// are two guesses, and a change to either changes how every score is drawn.
import unicode

// Use this to choose the font size at which a caption fills its space, such as the title or a name.
// A text of wide letters may run a little over.
pub fn likely_ems(text: Str) -> F64 {
  var ems = 0.0
  for c in text.chars { ems += width_of(c).likely }
  ems
}

// Use this for what must never touch its neighbor, as with the words round the circle. It allows
// for a bold serif, and errs on the wide side, even for a letter that it doesn't know.
pub fn most_ems(text: Str) -> F64 {
  var ems = 0.0
  for c in text.chars { ems += width_of(c).most }
  ems
}

data Width { likely: F64, most: F64 }

fn width_of(c: Char) -> Width {
  match c {
    'i' | 'l' | 'j' | 't' | 'f' | ',' | '.' | '-' | '\'' => Width { likely: 0.35, most: 0.38 }
    '’' | '!' | ';' | ':' => Width { likely: 0.55, most: 0.38 }
    'm' | 'w' => Width { likely: 0.8, most: 0.95 }
    'M' | 'W' => Width { likely: 0.8, most: 1.1 }
    'a'..='z' | '0'..='9' | '?' | '"' | '“' | '”' => Width { likely: 0.55, most: 0.62 }
    'A'..='Z' => Width { likely: 0.8, most: 0.82 }
    ' ' => Width { likely: 0.35, most: 1.3 }
    '—' | '…' => Width { likely: 1.0, most: 1.3 }
    _ if unicode.char_width(c) == 0 => Width { likely: 0.0, most: 0.0 }
    else => Width {
      likely: 0.55 * F64(unicode.char_width(c)),
      most: if unicode.is_lower(c) { 1.0 } else { 1.3 },
    }
  }
}

expect likely_ems("Wim!").to_fixed(2) == "2.50" and most_ems("Wim!").to_fixed(2) == "2.81"
