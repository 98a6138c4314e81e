// Gives the family its round as a file.
import browser
import unicode
import widgets/toasts
import ../music/round { Round }
import ../score/directions
import ../score/lettering { Lettering }
import ../score/roster
import ../score/sheet { Sheet }
import ../studio
import ./recorder { Recorder }

const score_styles: Str = embed "../../score.css"

// The circle in the file is the engraving that's on the screen, so the two can't differ.
pub fn download_score() {
  engraving = document.get_element_by_id("engraving") else panic("the score is always drawn")
  var paper = Sheet(Lettering(studio.tune).rim)
  if roster.card(studio.current) is some(card) { paper.add(card) }
  if directions.card(studio.current) is some(card) { paper.add(card) }
  picture = paper.svg(score_styles, XMLSerializer().serialize_to_string(engraving))
  name = file_name(studio.current.title, "svg")
  Files.download(Files.from_bytes(name, "image/svg+xml", fit_for_xml(picture)))
}

// Pasted words can have unseen characters that XML forbids, and one would stop the file opening.
fn fit_for_xml(text: Str) -> Text {
  var fit = ""
  for c in text.chars {
    if c == '\n' or (c >= ' ' and c is not '\u{fffe}' | '\u{ffff}') {
      fit.push_char(c)
    } else {
      fit.push(' ')
    }
  }

  fit
}

// The song is taken at the press, since it may have changed by the time that its turn comes.
pub fn download_recording() {
  finished = studio.finished else return
  make_recording(finished, file_name(studio.current.title, "wav"))
}

action make_recording(finished: Round, name: Text) {
  queue if running

  if await Recorder.record(finished.draft) is :made(bytes) {
    Files.download(Files.from_bytes(name, "audio/wav", bytes))
  } else {
    toasts.show("The recording {name} couldn't be made.", kind: :error, duration: 0s)
  }
}

pub view RecordingNotice() {
  <div class="notice" role="status">
    if make_recording.running { <p><span class="spinner"></span>"Making a recording…"</p> }
  </div>
}

fn file_name(title: Str, extension: Str) -> Text {
  words =
    unicode.split_where(title, c => not unicode.is_word_char(c)).filter(word => not word.is_empty())
  "{if words.is_empty() { "round" } else { words.map(word => "{word}").join("-") }}.{extension}"
}

expect file_name("Zoë's / song!", "svg") == "Zoë-s-song.svg"
expect file_name(" ", "svg") == "round.svg"
