// What's under the score: how the search went, and the note that's picked.
import icons { Icon }
import ../keys
import ../music/pitch { Interval }
import ../picking
import ../search/moves { Move }
import ../studio
import ../trouble

pub view Status() {
  <div class="below">
    if picking.picked is some(note) { <NoteControls note={note}/> }
    <div class="report" role="status">
      if studio.current.outcome is :stuck(stuck) {
        <p class="gave-up">
          <strong>{trouble.headline(stuck)}</strong> " {trouble.advice(stuck, studio.current)}"
        </p>
      } else if picking.picked is some(note) {
        <p>{meetings(note)}</p>
      } else {
        <p><strong>"The parts agree on every strong beat, all the way round."</strong></p>
        <p>"Tap a bar's number to lock it, then regrow the rest. Drag a note to change it."</p>
      }
    </div>
    <div role="status">
      if studio.offer is some(offered) { <Offer offered={offered}/> }
    </div>
  </div>
}

view Offer(offered: Move) {
  live distance = offered.semitones.abs().with_noun("semitone", "semitones")
  live way = match offered.semitones.sign() {
    0 => "just as it was"
    1 => "{@distance} higher"
    else => "{@distance} lower"
  }

  <div class="toolbar offer">
    <span>"Your earlier tune fits {@way}, in {offered.round.draft.dials.key.label()}."</span>
    <button class="small" on.click={studio.take_offer()}>"Keep my tune"</button>
  </div>
}

view NoteControls(note: Int) {
  live shown = studio.shown_pitch(note)

  <div class="toolbar">
    <strong class="picked-note">
      {
        if @shown is none {
          "“{studio.tune.verse.syllables[note].text}” has no note yet"
        } else {
          name(note)
        }
      }
    </strong>
    <button
      class="small"
      disabled={picking.neighbor(note, -1) is none}
      on.click={picking.nudge(note, -1)}
    >
      <Icon name={icons.arrow_down}/>"Lower"
    </button>
    <button
      class="small"
      disabled={picking.neighbor(note, 1) is none}
      on.click={picking.nudge(note, 1)}
    >
      <Icon name={icons.arrow_up}/>"Higher"
    </button>
    <button
      class="small lock"
      disabled={@shown is none}
      on.click={studio.toggle_locks([note])}
      on.keydown.enter={keys.click_once(event)}
    >
      if studio.locks.has(note) {
        <Icon name={icons.lock_open}/> "Unlock"
      } else {
        <Icon name={icons.lock}/> "Lock"
      }
    </button>
    <button class="small ghost icon" aria-label="Put the note down" on.click={picking.put_down()}>
      <Icon name={icons.x}/>
    </button>
  </div>
}

fn name(note: Int) -> Text {
  tune = studio.tune
  "“{tune.verse.syllables[note].text}” on {tune.dials.key.spell(tune.notes[note].pitch)}"
}

fn meetings(note: Int) -> Text {
  if picking.met.is_empty() {
    return "It falls between the strong beats, so any interval will do."
  }

  met = picking.met.map(other => "{intervals_between(note, other)} with {name(other)}")
  "It makes {met.join(", ")}."
}

// Singers in different octaves can make different intervals from the same two notes.
fn intervals_between(note: Int, other: Int) -> Text {
  notes = studio.tune.notes
  heard = picking.meetings
    .filter(it => it.note == other)
    .map(it => it.heard(notes[note].pitch, notes[other].pitch))
  Interval.all.filter(it => heard.has(it)).map(it => "{it.phrase}").join(" or ")
}
