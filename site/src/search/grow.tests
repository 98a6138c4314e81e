import ../helpers { Shape, seeds, verse_of }
import ../music/dials { Dials, Gap, Meter, Octave, Singers, Voice }
import ../music/pitch { Interval, Key }
import ../song

// Each note has a bar to itself, and meets its two neighbors.
const duet = Dials { singers: 2, gap: 1, meter: :waltzing, key: pitch.c_major, high: 72 }

fn grown(tune: Draft, seed: Int = 1) -> Outcome {
  var rng = random.new(seed)
  grow(tune, edit rng)
}

fn six_bars(setting: Dials, locks: [(Int, Pitch)]) -> Draft {
  var tune = seeds("*a *b *c *d *e *f", setting)
  for (note, locked) in locks {
    tune.notes[note] = Note { ..tune.notes[note], pitch: locked, standing: :locked }
  }

  tune
}

fn stuck_on(tune: Draft) -> Stuck {
  :stuck(stuck) = grown(tune) else panic("the search should have given up")
  stuck
}

test "locks that clash across the wrap are kept, and their bars are blamed" {
  tune = six_bars(duet, [(0, 60), (3, 67), (5, 62)])
  stuck = stuck_on(tune)
  expect stuck.draft == tune
  expect stuck.snags == [Snag { cause: :clash, notes: [0, 5] }]
  expect stuck.bars() == [0, 5]
}

test "a lock outside the range is blamed" {
  expect stuck_on(six_bars(duet, [(2, 74), (4, 72)])).snags
    == [Snag { cause: :out_of_range, notes: [2] }]
}

test "only the locks that box a note in are blamed" {
  // No note of C major is a third away from both C and D.
  tune = six_bars(Dials { ..duet, allowed: [:third] }, [(0, 64), (1, 60), (3, 62)])
  expect stuck_on(tune).snags == [Snag { cause: :boxed_in, notes: [1, 3] }]
}

test "a harmless lock in the same knot isn't blamed, wherever it comes in the circle" {
  // Two thirds don't reach from C up to B, but the E has room to agree with either.
  first = each(0..6)
  second = (first + 2) % 6
  locks: List<(Int, Pitch)> = [(first, 60), (second, 71), ((first + 5) % 6, 64)]
  expect stuck_on(six_bars(Dials { ..duet, allowed: [:unison, :third] }, locks)).bars()
    == [first, second].sorted()
}

test "the dials are blamed when unlocking wouldn't help" {
  tune = six_bars(Dials { ..duet, high: 62, allowed: [:third] }, [(0, 60)])
  expect stuck_on(tune).snags == [Snag { cause: :too_tight, notes: [0, 1, 2, 3, 4, 5] }]
}

test "it gives up when nothing is allowed, or the range has no note of the key" {
  expect stuck_on(six_bars(Dials { ..duet, allowed: [] }, [])).bars().size == 6
  expect stuck_on(six_bars(Dials { ..duet, low: 61, high: 61 }, [])).bars().size == 6
}

test "a tune can grow round a lock that's outside the key" {
  expect grown(six_bars(duet, [(2, 66)])) is :found(_)
}

// The notes of C major from C4 to G4.
const five_notes: List<Pitch> = [60, 62, 64, 65, 67]

// With two singers two bars apart, the odd bars of six all meet one another, and so do the even
// ones. This tries every tune for three such bars, with the locks in `held` kept.
fn has_harmony(tune: Draft, bars: [Int], held: [Int]) -> Bool {
  offered = bars.map(bar => {
    if not tune.notes[bar].is_locked() { return five_notes }
    own: List<Pitch> = [tune.notes[bar].pitch]
    if held.has(bar) { own.filter(it => it <= 67) } else { own + five_notes }
  })

  offered[0].any(a => offered[1].any(b => offered[2].any(c => {
    [(a, b), (b, c), (a, c)].all(
      ((one, other)) => tune.dials.allowed.has(pitch.interval(one, other))
    )
  })))
}

type Bar = Int where 0 <= it < 6
type Near = Int where 60 <= it <= 68

test "it blames just the bars that trying every tune shows to be at fault" (
  locks: List<(Bar, Near)>,
  allowed: [Interval; 4],
) {
  setting = Dials { ..duet, gap: 2, high: 67, allowed: allowed.list() }
  tune = six_bars(setting, locks.first_items(4).map(((bar, written)) => (Int(bar), Pitch(written))))
  (found, named): (List<Snag>, List<Int>) = if grown(tune) is :stuck(stuck) {
    (stuck.snags, stuck.bars())
  } else {
    ([], [])
  }

  for bars in [[0, 2, 4], [1, 3, 5]] {
    expect bars.any(bar => named.has(bar)) == not has_harmony(tune, bars, bars)
    for snag in found.filter(it => bars.has(it.notes[0])) {
      if snag.cause == :too_tight {
        expect snag.notes == bars and not has_harmony(tune, bars, [])
      }

      // The blamed locks are enough to cause the trouble, and each of them is needed for it.
      if snag.cause == :boxed_in {
        expect not has_harmony(tune, bars, snag.notes)
        expect snag.notes.all(
          freed => has_harmony(tune, bars, snag.notes.filter(it => it != freed))
        )
      }
    }
  }
}

test "an upbeat is blamed in the last bar, and a held note in the bar where it starts" {
  var tune = seeds("The *sun *is *up", duet)
  (note, bar) = each((0, 3), (1, 0), (3, 2))
  tune.notes[note] = Note { ..tune.notes[note], pitch: 74, standing: :locked }
  expect tune.bars == 4 and stuck_on(tune).bars() == [bar]
}

// Writes out each singer's part tick by tick, as a copyist would, and listens to them together.
fn expect_it_sings(tune: Draft) {
  setting = tune.dials
  bar = if setting.meter == :waltzing { 24 } else { 48 }
  once = tune.notes.flat_map(note => List.filled(note.length, note.pitch))
  wait = setting.gap * bar
  expect once.size == tune.bars * bar

  var parts = List<List<Int>>()
  for own in setting.voices[..setting.singers] {
    shift = if own?.octave == :lower { -12 } else if own?.octave == :higher { 12 } else { 0 }
    part = once.map(written => written + shift)
    expect part.all(it => (own?.low else setting.low) <= it <= (own?.high else setting.high))
    parts.push(part)
  }

  for tick in -tune.notes[0].start..2 * once.size + 3 * wait by 24 {
    var chord = List<Int>()
    for singer in 0..setting.singers {
      if tick < singer * wait { continue }
      sung = parts[singer][(tick - singer * wait) % once.size]
      expect chord.all(other => setting.allowed.has(pitch.interval(sung, other)))
      chord.push(sung)
    }
  }
}

test "whatever the dials and locks, a tune that's found can be sung" (
  shapes: List<Shape>,
  shape: (Singers, Gap, Meter, Key),
  range: (Pitch, Pitch),
  banned: [Interval; 4],
  locks: List<(u8, Pitch)>,
) {
  (singers, gap, meter, key) = shape
  allowed = Interval.all.filter(it => not banned.has(it))
  setting = Dials {
    singers,
    gap,
    meter,
    key,
    allowed,
    low: min(range.0, range.1),
    high: max(range.0, range.1),
  }

  var tune = seeds(verse_of(shapes).typed(), setting)
  for (pick, locked) in locks.first_items(3) {
    edit note = tune.notes[pick % tune.notes.size]
    note = Note { ..note, pitch: locked.clamp(setting.low, setting.high), standing: :locked }
  }

  match grown(tune) {
    :found(finished) => expect_it_sings(finished.draft)
    :stuck(stuck) => {
      // With unisons and no locks, even one note of the key would have done.
      expect not (locks.is_empty() and allowed.has(:unison) and setting.scale().size > 0)
      expect stuck.draft == tune
    }
  }
}

type Slack = Int where 0 <= it <= 9

// Most of these voices leave some pitches within everyone's reach, which random ones seldom would.
test "whatever the voices, a tune that's found can be sung" (
  shapes: [Shape; 15],
  shape: (Singers, Gap, Meter),
  voices: [(Octave, Slack, Slack)?; 4],
  banned: [Interval; 2],
) {
  (singers, gap, meter) = shape
  var setting = Dials {
    singers,
    gap,
    meter,
    allowed: Dials {}.allowed.filter(it => not banned.has(it)),
  }

  for singer, drawn in voices {
    (octave, below, above) = drawn else continue
    middle = 64 + 12 * octave.shift
    setting.voices[singer] = Voice {
      low: middle - below,
      high: min(middle + above + 3, 81),
      octave,
    }
  }

  match grown(seeds(verse_of(shapes).typed(), setting)) {
    :found(finished) => expect_it_sings(finished.draft)
    :stuck(_) => expect banned.has(:unison)
  }
}

test "locks are blamed for what's really sung" {
  fifths = Dials { ..duet, allowed: [:unison, :third, :fifth, :sixth] }
  locks: List<(Int, Pitch)> = [(0, 67), (1, 60)]
  deep = Voice { low: 45, high: 62, octave: :lower }

  // The follower's G is a fourth below the leader's C, but the leader's C would be a twelfth below
  // G.
  expect stuck_on(six_bars(fifths.with_voice(1, deep), locks)).snags
    == [Snag { cause: :clash, notes: [0, 1] }]
  expect grown(six_bars(fifths.with_voice(0, deep), locks)) is :found(_)
  expect stuck_on(six_bars(fifths.with_voice(0, Voice { ..deep, high: 54 }), locks)).snags
    == [Snag { cause: :out_of_range, notes: [0] }]
}

fn melody(setting: Dials, seed: Int) -> List<Pitch> {
  :found(finished) =
    grown(seeds(song.opening.words, setting), seed: seed) else panic("no round was found")
  finished.draft.notes.map(note => note.pitch)
}

fn moves(pitches: [Pitch]) -> List<Int> {
  List.filled_by(pitches.size - 1, i => (pitches[i + 1] - pitches[i]).abs())
}

test "an ordinary tune is varied, moves mostly by step, and ends on the home note" {
  pitches = melody(Dials {}, each(0..20))
  expect pitches[pitches.size - 1] is 62 | 74
  expect Set.of(pitches).size >= 6
  expect moves(pitches).count(move => move <= 2) > pitches.size / 2
  expect moves(pitches).all(move => move <= 12 and move is not 6 | 10 | 11)
}

test "the Leaps dial makes a tune leap more" {
  seed = each(0..10)
  expect moves(melody(Dials { leaps: 4 }, seed)).sum()
    > moves(melody(Dials { leaps: 0 }, seed)).sum()
}

test "it finds its way round a long, tight circle whose held notes tie it into one knot" {
  setting = Dials { singers: 2, gap: 1, allowed: [:third, :sixth] }
  tune = seeds("*la *la\n*la\n*la\n" + "*la *la\n".repeat(8), setting)
  expect grown(tune, seed: each(0..30)) is :found(_)
}
