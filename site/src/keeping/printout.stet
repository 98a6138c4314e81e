// What goes under the score on paper: the words the right way up, how to read the circle, and how
// to end.
import ../music/ending { Ending }
import ../music/round { Round }
import ../score/directions
import ../studio

pub view Printout() {
  live words = studio.tune.verse

  <div class="printout">
    <p class="poem">
      {
        @words.syllables
          .map(it => if it.after == :hyphen { it.text } else { it.text + it.after.typed })
          .join("")
      }
    </p>
    <p class="coming-in">
      "Everyone starts at the colored 1 and sings clockwise, round and round. "
      "Come in when the first singer reaches your number"
      if directions.showing.is_empty() { "." } else { ", on the time round that's given above." }
    </p>
    if studio.finished is some(finished) { <HowToEnd finished={finished}/> }
  </div>
}

view HowToEnd(finished: Round) {
  live close = Ending.of(finished)

  tune = finished.draft
  last = @close.chord[@close.chord.size - 1]
  cue = tune.verse.syllables[last.note].lyric()

  <p class="cue">
    "To end together, listen for "
    <bdi>{studio.current.name_or_number(last.singer, is_mid_sentence: true)}</bdi>
    if @close.is_put_off {
      " to go round twice and on to the next strong beat, “" <bdi>{cue}</bdi> "”. "
    } else {
      " to reach the last syllable, “" <bdi>{cue}</bdi> "”, for the second time. "
    }
    "Then all hold the note that you're on for two bars, and stop at once."
  </p>
  <ul class="chord">
    for hold in @close.chord {
      <li>
        <bdi class="holder">{studio.current.name_or_number(hold.singer)}</bdi>
        ": “" <bdi>{tune.verse.syllables[hold.note].lyric()}</bdi>
        "” on {tune.dials.key.spell(hold.pitch)}"
      </li>
    }
  </ul>
}
