// Lets each note be picked, dragged or moved with the keys.
import ../picking
import ../studio
import ./layout { Layout, Point, staff_inner, wedge }
import ./lettering { Patch }

// `at` is where the pointer has taken the note, which began at `from`.
data Drag { note: Int, pointer: Int, from: Point, at: Point, has_left: Bool = false }

// A click may wobble this far and still not be a drag.
const wobble = 6.0

// A slice reaches past the staff, which gives a finger more to find.
const slice_outer = 373.0

var drag: Drag? = none

pub view Handles(places: Layout, words: [Patch]) {
  for i, note in studio.tune.notes key i {
    <g
      class="handle"
      class.picked={picking.picked == i}
      id="note-{i}"
      role="slider"
      tabindex={if i == (picking.picked else 0) { 0 } else { -1 }}
      aria-label="Note {i + 1}, {studio.tune.verse.syllables[i].text}"
      aria-orientation="vertical"
      aria-valuenow={note.pitch}
      aria-valuetext={describe(i)}
      on.click={picking.pick(i)}
      on.keydown={press(i, event)}
    >
      <path
        class="slice"
        d={wedge(
          places.angle(F64(note.start)),
          places.angle(F64(note.end())),
          staff_inner,
          slice_outer,
        )}
      />
    </g>
  }

  // A word may lie in another note's slice, so it goes over them all.
  for i, word in words key i {
    <path
      class="word-patch"
      role="presentation"
      class.picked-word={picking.picked == i}
      d={wedge(word.angle - word.spread, word.angle + word.spread, word.inner, word.outer)}
      on.click={
        picking.pick(i)
        Window.focus("note-{i}")
      }
    />
  }

  // A quick note's head lies in the next one's slice, and within its reach. So all the heads go
  // over all the margins, which go over all the slices.
  <Grips places={places} margin={5.0}/>
  <Grips places={places} margin={0.0}/>
}

// A finger on a grip drags its note, and one anywhere else still scrolls the page.
view Grips(places: Layout, margin: F64) {
  for i, note in studio.tune.notes key i {
    if studio.shown_pitch(i) is none { continue }
    head = places.head_point(note)
    <circle
      class="grip"
      class.ringed={margin > 0.0 and picking.picked == i}
      cx={head.x}
      cy={head.y}
      r={places.head + margin}
      on.pointerdown={grab(i, head, event)}
      on.pointermove={}
      on.pointerup={Window.focus("note-{i}")}
      on.touchstart.prevent={}
    />
  }
}

fn describe(note: Int) -> Text {
  shown = studio.shown_pitch(note) else return "no note yet"
  name = studio.tune.dials.key.spell(shown)
  if studio.locks.has(note) { "{name}, locked" } else { name }
}

fn press(note: Int, event: KeyEvent) {
  match event.key {
    "ArrowUp" => picking.nudge(note, 1)
    "ArrowDown" => picking.nudge(note, -1)
    "Enter" | " " => if not event.repeat { studio.toggle_locks([note]) }
    "ArrowRight" => return step_to(note + 1, event)
    "ArrowLeft" => return step_to(note - 1, event)
    else => return
  }

  event.prevent_default()
  if picking.picked != note { picking.pick(note) }
}

fn step_to(position: Int, event: KeyEvent) {
  event.prevent_default()
  note = position.floor_mod(studio.tune.notes.size)
  picking.pick(note)
  Window.focus("note-{note}")
}

fn grab(note: Int, head: Point, event: PointerEvent) {
  if event.button != 0 { return }
  studio.end_run()
  picking.pick(note)
  @drag = Drag { note, pointer: event.id, from: head, at: head }
}

// The event has to be the whole drawing's, since its width gives the scale.
pub fn follow(event: PointerEvent, places: Layout, rim: F64) {
  var held = @drag else return
  if held.pointer != event.id or picking.picked != held.note { return }

  scale = 2.0 * rim / event.width
  held.at = Point { x: held.at.x + event.dx * scale, y: held.at.y + event.dy * scale }
  if (held.at.x - held.from.x).hypot(held.at.y - held.from.y) > wobble { held.has_left = true }
  @drag = held

  radius = held.at.x.hypot(held.at.y)
  nearest = studio.tune.dials.scale().min_by(it => (places.radius(it) - radius).abs()) else return
  if held.has_left { picking.move(held.note, nearest) }
}

pub fn release() { @drag = none }

// A drag that's interrupted leaves the tune as it was.
pub fn cancel() {
  if @drag is not none { studio.abandon_run() }
  @drag = none
}
