// The page's keyboard shortcuts.
import widgets/shortcuts { Command }
import ./picking
import ./player
import ./studio

type Deed = sing | regrow | undo | redo | put_down

const commands: List<Command<Deed>> = [
  Command { id: :sing, label: "Sing or stop", keys: "s" },
  Command { id: :regrow, label: "Regrow the tune", keys: "r" },
  Command { id: :undo, label: "Undo a change", keys: "mod+z" },
  Command { id: :redo, label: "Redo a change", keys: "mod+shift+z" },
  Command { id: :put_down, label: "Put a note down", keys: "escape" },
]

// The listener would leave these to a text field, whose own history has the words but not the tune.
const taken_from_fields: List<Command<Deed>> = commands.filter(it => it.id is :undo | :redo)
  + [Command { id: :redo, label: "Redo a change", keys: "mod+y" }]

var listener = shortcuts.Listener()

fn deed_of(event: KeyEvent) -> Deed? {
  if event.in_text_field {
    outside = KeyEvent { ..event, in_text_field: false }
    if @listener.press(outside, taken_from_fields) is some(deed) { return deed }
  }

  @listener.press(event, commands)
}

pub fn press(event: KeyEvent) {
  deed = deed_of(event) else return
  if event.repeat and deed is :sing | :regrow { return }
  match deed {
    :sing => player.toggle()
    :regrow => studio.regrow()
    :undo => studio.step_back()
    :redo => studio.step_forward()
    :put_down => picking.put_down()
  }
}

// The browser has other ways into a field's own history, such as its Edit menu.
pub fn take_over_history(event: TextEvent) {
  match event.input_type {
    "historyUndo" => studio.step_back()
    "historyRedo" => studio.step_forward()
    else => return
  }

  event.prevent_default()
}

// A browser clicks a button again and again while Enter is held on it.
pub fn click_once(event: KeyEvent) {
  if event.repeat { event.prevent_default() }
}

pub view KeysPanel() {
  <div class="panel wide-only">
    <details>
      <summary>"Keyboard"</summary>
      <p class="hint">"On a note, ← and → pick another, ↑ and ↓ move it, and Enter locks it."</p>
      <shortcuts.Sheet commands={commands}/>
    </details>
  </div>
}
