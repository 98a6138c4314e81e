// A titled round, and the examples that a family can start from.
import unicode
import ./music/dials { Dials, most_singers }
import ./music/draft { Draft }
import ./music/pitch { Key }
import ./music/verse { Verse }
import ./search/edits
import ./search/outcome { Outcome }

pub const longest_title = 40
const longest_name = 12

// The singers' names as they were typed. They're no part of the dials, so they can't change a tune.
pub type Names = [Text; most_singers]
pub const no_names: Names = ["", "", "", ""]

// `unfit_text` is what's been typed, if that has a mistake. The tune then has the last good verse.
pub type Song {
  pub readonly title: Text,
  pub readonly outcome: Outcome,
  pub readonly unfit_text: Text?,
  pub readonly names: Names = no_names,
}
  claim @outcome.is_well_made()

pub fn Song.new(title: Str, take made: Outcome, unfit_text: Text? = none) -> Song {
  proved require made.is_well_made()

  Song { title, outcome: made, unfit_text }
}

pub fn Song.with_tune(self, take made: Outcome) -> Song {
  proved require made.is_well_made()

  Song { ..self, outcome: made }
}

pub fn Song.with_title(self, title: Str) -> Song { Song { ..self, title } }

pub fn Song.with_unfit_text(self, unfit_text: Text?) -> Song { Song { ..self, unfit_text } }

pub fn Song.with_names(self, typed: Names) -> Song {
  var names = no_names
  for singer, name in typed { names[singer] = unicode.first_graphemes(name, longest_name) }
  Song { ..self, names }
}

pub fn Song.name_of(self, singer: Int) -> Text? {
  name = unicode.trim(@names[singer])
  if name.is_empty() { none } else { name }
}

// A singer's name, or else "Singer 3".
pub fn Song.name_or_number(self, singer: Int, is_mid_sentence: Bool = false) -> Text {
  @name_of(singer) else "{if is_mid_sentence { "singer" } else { "Singer" }} {singer + 1}"
}

pub fn Song.tune(self) -> read Draft { @outcome.tune() }

pub data Example { key title: Text, words: Text, dials: Dials, seed: Int }

pub fn Example.song(self) -> Song {
  words = Verse.parse(@words) catch _ { panic("the examples are well formed") }
  Song(@title, edits.compose(words, @dials, @seed))
}

// What a first visit shows.
pub const opening = Example {
  title: "Light the Lantern",
  words: """
    *Light the *lan-tern, *close the *door,
    *Leave your *boots up-*on the *floor.
    *Round the *ta-ble, *round the *song,
    *Ev-ery-*bod-y *sing a-*long!
    """,
  dials: Dials {},
  seed: 5,
}

pub const examples: List<Example> = [
  opening,
  Example {
    title: "Pancake Morning",
    words: """
      *Crack me an *egg and *pass me the *flour,
      *We have been *hun-gry for *o-ver an *hour!
      *Flip it and *catch it and *pile them up *high,
      *One for the *dog and *one for the *sky.
      """,
    dials: Dials {
      singers: 4,
      meter: :skipping,
      key: pitch.c_major,
      leaps: 3,
      bounce: 0,
      tempo: 132,
    },
    seed: 2,
  },
  Example {
    title: "Moon Song",
    words: """
      The *moon is *o-ver the *hill,
      The *owls and the *ri-ver are *still,
      So *sleep, my *lit-tle one, *sleep.
      """,
    dials: Dials {
      gap: 4,
      low: 57,
      meter: :waltzing,
      key: Key { home: :d, scale: :minor },
      bounce: 0,
      tempo: 120,
    },
    seed: 3,
  },
]

expect examples.all(example => example.song().outcome is :found(_))
