// A shelf of rounds, kept in this browser.
import icons { Icon }
import json
import storage
import widgets/toasts
import ../player
import ../score/engraving { Engraving }
import ../score/lettering { Lettering }
import ../song
import ../studio
import ./saved { Saved }

live shelf = storage.slot("songbook", List<Saved>())

// Returns false if the song was there already, or couldn't be saved.
fn add(stored: Saved) -> Bool { shelve(stored) and not @shelf.has_failed }

pub fn add_current() {
  is_new = add(Saved.of(studio.current))
  if @shelf.has_failed { return }
  toasts.show(
    if is_new { "It's in your songbook." } else { "It's in your songbook already." },
    kind: :success,
  )
}

// Keeps a song that another is about to replace, unless it's just an example.
pub fn put_away(stored: Saved) {
  if song.examples.any(example => Saved.of(example.song()) == stored) { return }
  if add(stored) {
    toasts.show("The round that you were making is in your songbook.")
  }
}

fn shelve(stored: Saved) -> Bool {
  @shelf.change(rounds => {
    if rounds.has(stored) { return false }
    rounds.insert(0, copy stored)
    true
  })
}

action remove(stored: Saved) {
  overlap if running

  @shelf.change(rounds => rounds.retain(other => other != stored))
  if await toasts.show_with_button("“{name(stored)}” is removed.", "Put it back") {
    _ = shelve(stored)
  }
}

fn name(stored: Saved) -> Text {
  if stored.title.is_blank() { "Untitled" } else { stored.title }
}

pub view Songbook() {
  <section class="panel" aria-label="Songbook" tabindex="-1">
    <h2>"Songbook"</h2>
    if @shelf.value.is_empty() {
      <p class="hint">"Found one you love? Press Keep, and add it here."</p>
    } else {
      <ul>
        for stored in @shelf.value key json.encode(stored) { <ShelvedRound stored={stored}/> }
      </ul>
    }
  </section>
}

view ShelvedRound(stored: Saved) {
  live restored = stored.song()

  <li>
    if @restored is some(kept) {
      labels = Lettering(kept.tune())
      <button
        class="plain cover"
        aria-label="Open {name(stored)}"
        on.click={
          player.stop()
          studio.open(kept)
        }
      >
        <svg viewBox={labels.view_box()} aria-hidden="true">
          <g class="score">
            <Engraving title={kept.title} outcome={kept.outcome} labels={labels}/>
          </g>
        </svg>
        <span class="cover-title">{name(stored)}</span>
      </button>
    } else {
      <span class="hint">"“{name(stored)}” can't be read."</span>
    }
    <button
      class="ghost icon small remove"
      aria-label="Remove {name(stored)}"
      on.click={remove(stored)}
    >
      <Icon name={icons.x}/>
    </button>
  </li>
}
