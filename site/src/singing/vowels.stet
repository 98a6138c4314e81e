// Guesses the vowel of an English syllable from its spelling.
import unicode

// The three lowest resonances of the mouth, in hertz.
pub data Formants { first: F64, second: F64, third: F64 }

pub fn Formants.toward(self, other: Formants, share: F64) -> Formants {
  Formants {
    first: @first + (other.first - @first) * share,
    second: @second + (other.second - @second) * share,
    third: @third + (other.third - @third) * share,
  }
}

pub table Vowel | first: F64 | second: F64 | third: F64 {
  father        | 760.0      | 1150.0      | 2600.0
  cat           | 700.0      | 1700.0      | 2500.0
  bed           | 540.0      | 1850.0      | 2550.0
  sit           | 400.0      | 2000.0      | 2650.0
  see           | 290.0      | 2300.0      | 3000.0
  door          | 480.0      | 820.0       | 2600.0
  moon          | 320.0      | 800.0       | 2400.0
  sun           | 620.0      | 1220.0      | 2500.0
}

pub fn Vowel.formants(self) -> Formants {
  Formants { first: @first, second: @second, third: @third }
}

// Returns the vowel that a syllable opens on and the one that it closes on, which differ in a word
// such as "light".
pub fn guess(syllable: Str) -> (Vowel, Vowel) {
  letters = unicode.nfd(syllable)
    .lower_ascii().bytes
    .filter(c => c is 'a'..='z')
    .utf8_lossy()
    .replace("qu", "kw")
  start = letters.bytes.find_where(c => is_vowel(c))
    else letters.bytes.find('y')
    else return (:father, :father)
  rest = letters[start..]
  if rest == "y" and letters is "my" | "by" | "why" | "sky" | "fly" | "cry" | "try" | "dry" {
    return (:father, :see)
  }

  if letters is "the" | "a" | "one" | "love" | "come" | "some" { return (:sun, :sun) }
  if letters is "you" | "to" | "do" | "two" | "who" { return (:moon, :moon) }
  if rest.starts_with("igh") { return (:father, :see) }
  if rest.starts_with("oor") or letters == "your" { return (:door, :door) }
  if rest == "e" and letters.ends_with("le") { return (:sun, :sun) }
  if of_pair(rest.first_bytes(2)) is some(sound) { return sound }

  // A vowel is long before a silent e, as in "close", and at the end of "we", "go" and "I".
  has_silent_e = rest.size >= 3 and rest[2..] is "e" | "es"
  if has_silent_e or rest is "e" | "o" | "y" or letters == "i" {
    long(rest[0])
  } else {
    short(rest[0])
  }
}

fn is_vowel(letter: u8) -> Bool { letter is 'a' | 'e' | 'i' | 'o' | 'u' }

table of_pair(letters: Str) -> (Vowel, Vowel)? {
  "ee" or "ea" or "ie"         => (:see, :see)
  "oo" or "ew" or "ue" or "ui" => (:moon, :moon)
  "ai" or "ay" or "ei" or "ey" => (:bed, :see)
  "ou" or "ow"                 => (:father, :moon)
  "oi" or "oy"                 => (:door, :see)
  "oa" or "oh"                 => (:door, :moon)
  "au" or "aw" or "or"         => (:door, :door)
  "a" or "ar" or "ah"          => (:father, :father)
  "er" or "ir" or "ur"         => (:sun, :sun)
  else                         => none
}

table long(letter: u8) -> (Vowel, Vowel) {
  'a'  => (:bed, :see)
  'i'  => (:father, :see)
  'o'  => (:door, :moon)
  'u'  => (:moon, :moon)
  else => (:see, :see)
}

table short(letter: u8) -> (Vowel, Vowel) {
  'a'  => (:cat, :cat)
  'e'  => (:bed, :bed)
  'o'  => (:father, :father)
  'u'  => (:sun, :sun)
  else => (:sit, :sit)
}

test "common spellings get their vowels" {
  expect guess("Light") == (:father, :see)
  expect guess("close") == (:door, :moon)
  expect guess("boots,") == (:moon, :moon)
  expect guess("queen") == (:see, :see)
  expect guess("lan") == (:cat, :cat)
  expect guess("Él") == (:bed, :bed)
}

test "a syllable with no vowel to read is sung on ah" {
  expect guess(each("", "42", "hmm", "さ")) == (:father, :father)
}

test "any text gets some vowel" (syllable: Text) { _ = guess(syllable) }
