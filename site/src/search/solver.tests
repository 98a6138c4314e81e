type Corner = Int where 0 <= it < 4
type Near = Int where 60 <= it <= 72
type Octaves = Int where -2 <= it <= 2

fn meetings_with(partners: [List<Int>]) -> List<List<Meeting>> {
  partners.map(met => met.map(note => Meeting { note }))
}

expect knots(meetings_with([[2], [], [0, 3], [2]])) == [[0, 2, 3], [1]]

fn all_agree(pitches: [Pitch], links: [(Corner, Corner, Octaves)], setting: Dials) -> Bool {
  links.all(((one, other, octaves)) => setting.allows(pitches[one] + 12 * octaves, pitches[other]))
}

test "it finds an answer just when trying every tune does" (
  drawn: List<(Corner, Corner, Octaves)>,
  offered: [[Near; 3]; 4],
  banned: [pitch.Interval; 4],
) {
  setting = Dials { allowed: pitch.Interval.all.filter(it => not banned.has(it)) }
  choices = offered.map(three => three.map(it => Pitch(it)))
  links = drawn.first_items(6)
  var meetings = List.filled(4, List<Meeting>())
  for (one, other, octaves) in links {
    meetings[one].push(Meeting { note: other, octaves_above: octaves })
    meetings[other].push(Meeting { note: one, octaves_above: -octaves })
  }

  every_tune = List.filled_by(81, n => [0, 1, 2, 3].map(note => choices[note][n / 3.pow(note) % 3]))
  answers = every_tune.filter(tune => all_agree(tune, links, setting))
  match solve([0, 1, 2, 3], meetings, choices, setting) {
    some(found) => expect answers.has(found)
    none => expect answers.is_empty()
  }
}
