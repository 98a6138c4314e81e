// A number on the circle can't show a wait of a whole verse or more, so these directions do. They
// go under the score, on the page, on paper and in a downloaded file.
import markup
import ../music/arrival { Arrival }
import ../song { Song }
import ../studio
import ./sheet { Card }
import ./widths { likely_ems }

// The longest wait is twelve bars, and a verse may have only one.
const ordinals: List<Text> = [
  "first", "second", "third", "fourth", "fifth", "sixth", "seventh", "eighth", "ninth", "tenth",
  "eleventh", "twelfth", "thirteenth",
]

data Direction { key singer: Int, name: Text, when: Text, word: Text }

// There are none while everyone comes in on the first time round.
fn directions_for(theirs: Song) -> List<Direction> {
  tune = theirs.tune()
  followers = tune.dials.everyone()[1..].map(singer => Arrival.of(tune, singer))
  if followers.all(it => it.laps == 0) { return [] }

  followers.map(it => {
    time_round = "the first singer's {ordinals[it.laps]} time round"
    note = tune.note_at(it.tick)
    when = if it.tick == tune.notes[0].start {
      "as {time_round} begins, at"
    } else if it.tick == tune.notes[note].start {
      "on {time_round}, at"
    } else {
      "on {time_round}, partway through"
    }

    Direction {
      singer: it.singer,
      name: theirs.name_or_number(it.singer),
      when,
      word: tune.verse.syllables[note].lyric(),
    }
  })
}

pub live showing = directions_for(studio.current)

pub view Directions() {
  if not @showing.is_empty() {
    <ul class="directions" aria-label="When to come in">
      for line in @showing {
        <li>
          <bdi class="who">{line.name}</bdi> " comes in {line.when} “" <bdi>{line.word}</bdi> "”."
        </li>
      }
    </ul>
  }
}

const line_height = 30

// The directions as a downloaded score has them, if there are any.
pub fn card(theirs: Song) -> Card? {
  lines = directions_for(theirs)
  if lines.is_empty() { return none }
  Card {
    width: 800,
    height: lines.size * line_height + 20,
    contents: lines.map(line => engrave_line(line)),
  }
}

fn engrave_line(line: Direction) -> Html {
  sentence = "{line.name} comes in {line.when} “{line.word}”."
  font_size = min(20.0, 760.0 / likely_ems(sentence)).to_fixed(1)
  """
    <text y="{line.singer * line_height}" font-size="{font_size}">{sentence}</text>
    """
}
