// Finds pitches that agree on the strong beats, by backtracking. What it finds isn't trusted, since
// `Round.of` checks the finished tune. So its claims are about giving up, which nothing checks.
import ../music/dials { Dials }
import ../music/partners { Meeting }
import ../music/pitch { Pitch }

// A knot is given up on after this many guesses.
const patience = 300

// Whether these notes meet only one another.
spec fn is_closed(notes: [Int], meetings: [List<Meeting>]) -> Bool {
  every note, met in meetings {
    if notes.has(note) {
      every meeting in met { notes.has(meeting.note) }
    }
  }
}

// Whether a chain of meetings leads from one note to another, so that no closed set can part them.
pub spec fn is_tied_to(from: Int, to: Int, meetings: [List<Meeting>]) -> Bool {
  opaque
  every notes: List<Int> {
    if is_closed(notes, meetings) and notes.has(from) { notes.has(to) }
  }
}

pub spec fn hangs_together(knot: [Int], meetings: [List<Meeting>]) -> Bool {
  opaque
  any first in knot {
    every note in knot { is_tied_to(first, note, meetings) }
  }
}

// Splits the notes into knots, so that no note meets one in another knot. Each can then be solved,
// or blamed, by itself.
pub fn knots(meetings: [List<Meeting>]) -> List<List<Int>> {
  // No note is put in a knot, and so blamed with it, unless it's tied to the others.
  claim every knot in result { hangs_together(knot, meetings) }

  var found = List<List<Int>>(), is_placed = List.filled(meetings.size, false)
  for first in 0..meetings.size {
    if is_placed[first] { continue }
    var knot = List<Int>(), waiting: List<Int> = [first]
    while waiting.pop() is some(note) {
      invariant knot.has(first) or (waiting == [first] and not is_placed[first])
      invariant every tied in knot { is_tied_to(first, tied, meetings) }
      invariant every tied in waiting { is_tied_to(first, tied, meetings) }

      if is_placed[note] { continue }
      is_placed[note] = true
      knot.push(note)
      for meeting in meetings[note] { waiting.push(meeting.note) }
    }

    found.push(knot.sorted())
  }

  found
}

// Whether `pitches` gives each of these notes one of its choices, so that those that meet agree.
spec fn is_answer(
  pitches: [Pitch],
  notes: [Int],
  meetings: [List<Meeting>],
  choices: [List<Pitch>],
  setting: Dials,
) -> Bool {
  is_on_offer(pitches, notes, choices) and harmonizes(pitches, notes, meetings, setting)
}

spec fn is_on_offer(pitches: [Pitch], notes: [Int], choices: [List<Pitch>]) -> Bool {
  pitches.size == choices.size
    and every note, written in pitches { not notes.has(note) or choices[note].has(written) }
}

spec fn harmonizes(
  pitches: [Pitch],
  notes: [Int],
  meetings: [List<Meeting>],
  setting: Dials,
) -> Bool {
  pitches.size == meetings.size and every note, own in pitches {
    every other, theirs in pitches {
      every meeting in meetings[note] {
        if notes.has(note) and notes.has(other) and meeting.note == other {
          meeting.is_allowed(own, theirs, setting)
        }
      }
    }
  }
}

type Attempt { setting: Dials, choices: List<List<Pitch>>, guesses_left: Int }

// Returns a pitch for each note of the knot, in the knot's order. `choices` has the pitches that
// each note of the tune may take, best first.
pub fn solve(
  knot: [Int],
  meetings: [List<Meeting>],
  choices: [List<Pitch>],
  setting: Dials,
) -> List<Pitch>? {
  claim if result is none and not runs_out_of_guesses(knot, meetings, choices, setting) {
    every pitches: List<Pitch> { not is_answer(pitches, knot, meetings, choices, setting) }
  }

  if has_forbidden_unison(knot, meetings, setting) { return none }

  var attempt = Attempt { setting, choices: choices.list(), guesses_left: patience }
  if not attempt.settle(knot, meetings) { return none }
  knot.map(note => attempt.choices[note][0])
}

fn has_forbidden_unison(knot: [Int], meetings: [List<Meeting>], setting: Dials) -> Bool {
  not setting.allowed.has(:unison) and knot.any(note => meetings[note].any(it => it.note == note))
}

// Only the claim above calls this.
fn runs_out_of_guesses(
  knot: [Int],
  meetings: [List<Meeting>],
  choices: [List<Pitch>],
  setting: Dials,
) -> Bool {
  if has_forbidden_unison(knot, meetings, setting) { return false }
  var attempt = Attempt { setting, choices: choices.list(), guesses_left: patience }
  not attempt.settle(knot, meetings) and attempt.guesses_left == 0
}

// Narrows each open note to one pitch. If it can't, it leaves the choices as they were.
fn Attempt.settle(edit self, open: [Int], meetings: [List<Meeting>]) -> Bool {
  claim @setting == old @setting and @choices.size == old @choices.size
  claim result or @choices == old @choices
  claim old @guesses_left != 0 or @guesses_left == 0

  // Unless it runs out of guesses, it fails only when there's no answer.
  claim if not result and @guesses_left != 0 {
    every pitches: List<Pitch> {
      not is_answer(pitches, open, meetings, old @choices, @setting)
    }
  }

  // Taking the most cramped note first finds a dead end soonest.
  note = open.min_by(it => @choices[it].size) else return true
  rest = open.filter(it => it != note)
  before = open.map(it => @choices[it])

  for tried, guess in copy @choices[note] {
    invariant @guesses_left == 0 or every pitches: List<Pitch> {
      if is_answer(pitches, open, meetings, old @choices, @setting) {
        not (old @choices)[note][..tried].has(pitches[note])
      }
    }

    if @guesses_left == 0 { break }
    @guesses_left -= 1
    @choices[note] = [guess]
    if @rule_out(note, rest, meetings) and @settle(rest, meetings) { return true }
    for i, other in open {
      invariant @choices.size == old @choices.size
        and every at, left in @choices { left == (old @choices)[at] or open[i..].has(at) }

      @choices[other] = before[i]
    }
  }

  false
}

// Drops each choice that no longer goes with any of a partner's, and then follows the effects of
// that. Returns false if some note is left with none.
fn Attempt.rule_out(edit self, guessed: Int, open: [Int], meetings: [List<Meeting>]) -> Bool {
  claim @setting == old @setting and @guesses_left == old @guesses_left
  claim @choices.size == old @choices.size
    and every at, left in @choices { open.has(at) or left == (old @choices)[at] }

  // It never drops a pitch that's part of an answer.
  claim every pitches: List<Pitch> {
    if is_answer(pitches, open + [guessed], meetings, old @choices, @setting) {
      result and is_on_offer(pitches, open + [guessed], @choices)
    }
  }

  var narrowed: List<Int> = [guessed]
  while narrowed.pop() is some(note) {
    invariant every waiting in narrowed { waiting == guessed or open.has(waiting) }

    for meeting in meetings[note] {
      invariant every pitches: List<Pitch> {
        if is_answer(pitches, open + [guessed], meetings, old @choices, @setting) {
          is_on_offer(pitches, open + [guessed], @choices)
        }
      }

      other = meeting.note
      if not open.has(other) { continue }
      left = @choices[other].filter(
        theirs => @choices[note].any(own => meeting.is_allowed(own, theirs, @setting))
      )
      if left.is_empty() { return false }
      if left.size < @choices[other].size and not narrowed.has(other) { narrowed.push(other) }
      @choices[other] = left
    }
  }

  true
}
