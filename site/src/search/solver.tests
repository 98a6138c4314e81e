type Corner = Int where 0 <= it < 4
type Near = Int where 60 <= it <= 72

expect knots([[2], [], [0, 3], [2]]) == [[0, 2, 3], [1]]

fn all_agree(pitches: [Pitch], partners: [List<Int>], setting: Dials) -> Bool {
  [0, 1, 2, 3].all(
    note => partners[note].all(other => setting.allows(pitches[note], pitches[other]))
  )
}

test "it finds an answer just when trying every tune does" (
  links: List<(Corner, Corner)>,
  offered: [[Near; 3]; 4],
  banned: [pitch.Interval; 4],
) {
  setting = Dials { allowed: pitch.Interval.all.filter(it => not banned.has(it)) }
  choices = offered.map(three => three.map(it => Pitch(it)))
  var partners = List.filled(4, List<Int>())
  for (one, other) in links.first_items(6) {
    partners[one].push(other)
    partners[other].push(one)
  }

  every_tune = List.filled_by(81, n => [0, 1, 2, 3].map(note => choices[note][n / 3.pow(note) % 3]))
  answers = every_tune.filter(tune => all_agree(tune, partners, setting))
  match solve([0, 1, 2, 3], partners, choices, setting) {
    some(found) => expect answers.has(found)
    none => expect answers.is_empty()
  }
}
