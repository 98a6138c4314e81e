// Places the words and the singers' numbers, which go outside the staff. Nothing leaves its note to
// make room. The words turn to point outward, and then whatever would still touch moves further
// out, where the paper grows to hold it.
import ../music/arrival { Arrival }
import ../music/dials { foot }
import ../music/draft { Draft }
import ./layout { Layout, degrees_across }
import ./widths { most_ems }

// These are distances from the center.
const word_ring = layout.staff_outer + 2.0
const number_ring = 371.0
const least_rim = 400.0

pub const number_radius = 13.0

// The largest font for words that run along the circle, and for those that point outward.
const largest_along = 23.0
const largest_outward = 16.0

// These are in ems.
const line_height = 1.2
const word_space = 0.25

// So are these, which place a word in its patch. One that runs along the circle stands above the
// inner edge, to leave room for tails such as a g's.
const baseline_above_edge = 0.28

// One that points outward begins a little way out, with its letters centered on its angle.
const outward_indent = 0.2
const baseline_below_middle = 0.34

// The part of a ring that something is drawn in. It takes `spread` degrees on each side of `angle`.
pub data Patch { angle: F64, spread: F64, inner: F64, outer: F64 }

pub type Lettering {
  pub readonly font_size: F64,
  pub readonly points_outward: Bool,
  pub readonly words: List<Patch>,
  pub readonly numbers: List<Patch>,
  pub readonly rim: F64,
}

pub fn Lettering.new(tune: Draft) -> Lettering {
  places = Layout(tune)
  lengths = tune.verse.syllables.map(it => most_ems(it.lyric()) + word_space)
  style = choose_style(tune, places, lengths)

  // The words are placed first, so it's a number that moves out of a word's way.
  var taken = List<Patch>()
  words = arrange(word_footprints(style, lengths), edit taken)
  numbers = arrange(number_footprints(tune, places), edit taken)
  furthest = taken.map(it => it.outer).max() else panic("a verse has words")
  Lettering {
    font_size: style.font_size,
    points_outward: style.points_outward,
    words,
    numbers,
    rim: max(least_rim, furthest.ceil() + 2.0),
  }
}

pub fn Lettering.view_box(self) -> Text { "{-@rim} {-@rim} {2.0 * @rim} {2.0 * @rim}" }

// A word is drawn at `x` and `y`, and then turned about the score's center by `turn` degrees.
pub data Baseline { x: F64, y: F64, turn: F64 }

// The point that this gives is the word's start if it points outward, and otherwise its middle.
pub fn Lettering.baseline(self, word: Int) -> Baseline {
  patch = @words[word]
  if @points_outward {
    Baseline {
      x: patch.inner + outward_indent * @font_size,
      y: baseline_below_middle * @font_size,
      turn: patch.angle - 90.0,
    }
  } else {
    Baseline { x: 0.0, y: -patch.inner - baseline_above_edge * @font_size, turn: patch.angle }
  }
}

// Which way all the words go and in what font, and the angle of each.
data Style { points_outward: Bool, font_size: F64, angles: List<F64> }

// The words run along the circle, unless they can be larger by pointing outward. `lengths` are in
// ems.
fn choose_style(tune: Draft, places: Layout, lengths: [F64]) -> Style {
  notes = tune.notes.map(note => places.head_angle(note))
  along = fit(notes, lengths, largest_along)
  outward = fit(notes, List.filled(notes.size, line_height), largest_outward)

  // A few notes that are quicker than a quarter of a foot don't make all the words smaller.
  usual = font_for(places.angle(F64(foot) / 4.0), line_height)
  outward_size = max(outward.font_size, usual).clamp(places.letter_size(), largest_outward)
  if along.font_size < outward_size {
    Style { points_outward: true, font_size: outward_size, angles: outward.angles }
  } else {
    Style { points_outward: false, font_size: along.font_size, angles: along.angles }
  }
}

data Fit { angles: List<F64>, font_size: F64 }

// Lets each word lean away from a neighbor that crowds it, and finds the largest font in which
// none then touch. `widths` are in ems.
fn fit(notes: [F64], widths: [F64], largest: F64) -> Fit {
  count = notes.size
  needs = List.filled_by(count, i => (widths[i] + widths[(i + 1) % count]) / 2.0)
  gaps = gaps_after(notes)

  // They aim for a little more room than they need, or rounding would decide whether they touch.
  aim = largest + 0.5
  crowding =
    List.filled_by(count, i => max(0.0, degrees_across(needs[i] * aim, word_ring) - gaps[i]))
  angles = List.filled_by(count, i => {
    before = (i - 1).floor_mod(count)

    // So a word is always at least twice as near to its own note as to any other.
    leeway = min(gaps[before], gaps[i]) / 3.0
    notes[i] + ((crowding[before] - crowding[i]) / 2.0).clamp(-leeway, leeway)
  })

  var font_size = largest
  for i, gap in gaps_after(angles) { font_size = min(font_size, font_for(gap, needs[i])) }
  Fit { angles, font_size }
}

fn gaps_after(angles: [F64]) -> List<F64> {
  List.filled_by(angles.size, i => (angles.get(i + 1) else angles[0] + 360.0) - angles[i])
}

// The largest whole font size at which this many ems fit in this many degrees.
fn font_for(degrees: F64, ems: F64) -> F64 { (degrees / degrees_across(ems, word_ring)).floor() }

// What a word or a number asks for: a box at this angle, as near to `ring` as it can go. Its width
// runs along the circle, and its depth runs outward.
data Footprint { angle: F64, ring: F64, width: F64, depth: F64 }

fn word_footprints(style: Style, lengths: [F64]) -> List<Footprint> {
  height = line_height * style.font_size
  List.filled_by(lengths.size, i => {
    (angle, length) = (style.angles[i], lengths[i] * style.font_size)
    if style.points_outward {
      Footprint { angle, ring: word_ring, width: height, depth: length }
    } else {
      Footprint { angle, ring: word_ring, width: length, depth: height }
    }
  })
}

// Each singer starts from the 1 when the leader reaches their number.
fn number_footprints(tune: Draft, places: Layout) -> List<Footprint> {
  tune.dials.everyone().map(singer => Footprint {
    angle: places.mark_angle(Arrival.of(tune, singer).tick),
    ring: number_ring,
    width: 2.0 * number_radius,
    depth: 2.0 * number_radius,
  })
}

// Those that fit on their ring go first, so that one that's moved out doesn't displace the next.
fn arrange(wanted: [Footprint], edit taken: List<Patch>) -> List<Patch> {
  var patches = wanted.map(it => it.patch_from(it.ring)), crowded = List<Int>()
  for i, patch in patches {
    if taken.any(other => other.overlaps(patch)) { crowded.push(i) } else { taken.push(patch) }
  }

  for i in crowded {
    while taken.first_where(other => other.overlaps(patches[i])) is some(other) {
      patches[i] = wanted[i].patch_from(other.outer)
    }

    taken.push(patches[i])
  }

  patches
}

// A box's corners reach further out than its middle.
fn Footprint.patch_from(self, inner: F64) -> Patch {
  Patch {
    angle: @angle,
    spread: degrees_across(@width / 2.0, inner),
    inner,
    outer: (inner + @depth).hypot(@width / 2.0),
  }
}

fn Patch.overlaps(self, other: Patch) -> Bool {
  if @outer <= other.inner or other.outer <= @inner { return false }
  apart = (@angle - other.angle).abs()
  min(apart, 360.0 - apart) < @spread + other.spread
}
