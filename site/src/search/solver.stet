// Finds pitches that agree on the strong beats, by backtracking. Nothing here is trusted, since
// `Round.of` checks the finished tune.
import ../music/dials { Dials }
import ../music/pitch { Pitch }

// A knot is given up on after this many guesses.
const patience = 300

// Splits the notes into knots, so that no note meets one in another knot. Each can then be solved,
// or blamed, by itself.
pub fn knots(partners: [List<Int>]) -> List<List<Int>> {
  var found = List<List<Int>>(), is_placed = List.filled(partners.size, false)
  for first in 0..partners.size {
    if is_placed[first] { continue }
    var knot = List<Int>(), waiting: List<Int> = [first]
    while waiting.pop() is some(note) {
      if is_placed[note] { continue }
      is_placed[note] = true
      knot.push(note)
      waiting.extend(partners[note])
    }

    found.push(knot.sorted())
  }

  found
}

type Attempt { setting: Dials, choices: List<List<Pitch>>, guesses_left: Int }

// Returns a pitch for each note of the knot, in the knot's order. `choices` has the pitches that
// each note of the tune may take, best first.
pub fn solve(
  knot: [Int],
  partners: [List<Int>],
  choices: [List<Pitch>],
  setting: Dials,
) -> List<Pitch>? {
  if not setting.allowed.has(:unison) and knot.any(note => partners[note].has(note)) { return none }

  var attempt = Attempt { setting, choices: choices.list(), guesses_left: patience }
  if not attempt.settle(knot, partners) { return none }
  knot.map(note => attempt.choices[note][0])
}

// Narrows each open note to one pitch. If it can't, it leaves the choices as they were.
fn Attempt.settle(edit self, open: [Int], partners: [List<Int>]) -> Bool {
  // Taking the most cramped note first finds a dead end soonest.
  note = open.min_by(it => @choices[it].size) else return true
  rest = open.filter(it => it != note)
  before = open.map(it => @choices[it])

  for guess in copy @choices[note] {
    if @guesses_left == 0 { break }
    @guesses_left -= 1
    @choices[note] = [guess]
    if @rule_out(note, rest, partners) and @settle(rest, partners) { return true }
    for i, other in open { @choices[other] = before[i] }
  }

  false
}

// Drops each choice that no longer goes with any of a partner's, and then follows the effects of
// that. Returns false if some note is left with none.
fn Attempt.rule_out(edit self, guessed: Int, open: [Int], partners: [List<Int>]) -> Bool {
  var narrowed: List<Int> = [guessed]
  while narrowed.pop() is some(note) {
    for other in partners[note] {
      if not open.has(other) { continue }
      left =
        @choices[other].filter(theirs => @choices[note].any(own => @setting.allows(own, theirs)))
      if left.is_empty() { return false }
      if left.size < @choices[other].size and not narrowed.has(other) { narrowed.push(other) }
      @choices[other] = left
    }
  }

  true
}
