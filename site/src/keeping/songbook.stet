// A shelf of rounds, kept in this browser.
import icons { Icon }
import json
import storage
import widgets/toasts
import ../player
import ../score/engraving { Engraving }
import ../score/lettering { Lettering }
import ../song
import ../studio
import ./saved { Saved }

live shelf = storage.slot("songbook", List<Saved>())

// Returns false if the song was there already, or couldn't be saved.
fn add(entry: Saved) -> Bool { shelve(entry) and not @shelf.has_failed }

pub fn add_current() {
  is_new = add(Saved.of(studio.current))
  if @shelf.has_failed { return }
  toasts.show(
    if is_new { "It's in your songbook." } else { "It's in your songbook already." },
    kind: :success,
  )
}

// Keeps a song that another is about to replace, unless it's just an example.
pub fn put_away(entry: Saved) {
  if song.examples.any(example => Saved.of(example.song()) == entry) { return }
  if add(entry) {
    toasts.show("The round that you were making is in your songbook.")
  }
}

fn shelve(entry: Saved) -> Bool {
  @shelf.change(entries => {
    if entries.has(entry) { return false }
    entries.insert(0, copy entry)
    true
  })
}

action remove(entry: Saved) {
  overlap if running

  @shelf.change(entries => entries.retain(other => other != entry))
  if await toasts.show_with_button("“{name(entry)}” is removed.", "Put it back") {
    _ = shelve(entry)
  }
}

fn name(entry: Saved) -> Text {
  if entry.title.is_blank() { "Untitled" } else { entry.title }
}

pub view Songbook() {
  <section class="panel" aria-label="Songbook" tabindex="-1">
    <h2>"Songbook"</h2>
    if @shelf.value.is_empty() {
      <p class="hint">"Found one you love? Press Keep, and add it here."</p>
    } else {
      <ul>
        for entry in @shelf.value key json.encode(entry) { <Entry entry={entry}/> }
      </ul>
    }
  </section>
}

view Entry(entry: Saved) {
  live restored = entry.song()

  <li>
    if @restored is some(kept) {
      labels = Lettering(kept.tune())
      <button
        class="plain cover"
        aria-label="Open {name(entry)}"
        on.click={
          player.stop()
          studio.open(kept)
        }
      >
        <svg viewBox={labels.view_box()} aria-hidden="true">
          <g class="score">
            <Engraving title={kept.title} outcome={kept.outcome} labels={labels}/>
          </g>
        </svg>
        <span class="cover-title">{name(entry)}</span>
      </button>
    } else {
      <span class="hint">"“{name(entry)}” can't be read."</span>
    }
    <button
      class="ghost icon small remove"
      aria-label="Remove {name(entry)}"
      on.click={remove(entry)}
    >
      <Icon name={icons.x}/>
    </button>
  </li>
}
