// The list of singers that goes under the score, on the page, on paper and in a downloaded file.
import markup
import ../song { Song }
import ../studio
import ./sheet { Card }
import ./widths { likely_ems }

data Row { key singer: Int, name: Text, first_note: Text? }

// There's no list until some singer has a name or a voice.
fn rows_of(theirs: Song) -> List<Row> {
  setting = theirs.tune().dials
  everyone = setting.everyone()
  if everyone.all(singer => theirs.name_of(singer) is none and setting.voices[singer] is none) {
    return []
  }

  first = theirs.outcome.shown_pitch(0)
  everyone.map(singer => Row {
    singer,
    name: theirs.name_or_number(singer),
    first_note: first.map(written => setting.key.spell(setting.sung(singer, written))),
  })
}

pub view Roster() {
  live rows = rows_of(studio.current)

  if not @rows.is_empty() {
    <ul class="roster" aria-label="Singers and their first notes">
      for row in @rows {
        <li>
          <span class="singer-badge singer-{row.singer}">"{row.singer + 1}"</span>
          " " <bdi>{row.name}</bdi>
          if row.first_note is some(note) { " " <span class="first-note">"from {note}"</span> }
        </li>
      }
    </ul>
  }
}

const row_height = 36

// The list as a downloaded score has it, if there's one.
pub fn card(theirs: Song) -> Card? {
  rows = rows_of(theirs)
  if rows.is_empty() { return none }
  Card {
    width: 460,
    height: rows.size * row_height + 16,
    contents: rows.map(row => engrave_row(row)),
  }
}

fn engrave_row(row: Row) -> Html {
  y = 26 + row.singer * row_height
  font_size = min(22.0, 210.0 / likely_ems(row.name)).to_fixed(1)
  from = row.first_note.map(note => "from {note}") else ""
  """
    <g transform="translate(0 {y})">
    <g class="entry singer-{row.singer}" transform="translate(-200 0)"><circle r="13"></circle><text y="5.5">{row.singer + 1}</text></g>
    <text x="-176" y="7" text-anchor="start" font-size="{font_size}">{row.name}</text>
    <text class="legend" x="212" y="7" text-anchor="end">{from}</text>
    </g>
    """
}
