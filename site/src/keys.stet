// The page's keyboard shortcuts.
import widgets/shortcuts { Command }
import ./picking
import ./player
import ./studio

type Deed = sing | regrow | undo | redo | put_down

const commands: List<Command<Deed>> = [
  Command { id: :sing, label: "Sing or stop", keys: "s" },
  Command { id: :regrow, label: "Regrow the tune", keys: "r" },
  Command { id: :undo, label: "Undo a change", keys: "mod+z" },
  Command { id: :redo, label: "Redo a change", keys: "mod+shift+z" },
  Command { id: :put_down, label: "Put a note down", keys: "escape" },
]

var listener = shortcuts.Listener()

pub fn press(event: KeyEvent) {
  deed = @listener.press(event, commands) else return
  if event.repeat and deed is :sing | :regrow { return }
  match deed {
    :sing => player.toggle()
    :regrow => studio.regrow()
    :undo => studio.step_back()
    :redo => studio.step_forward()
    :put_down => picking.put_down()
  }
}

// A browser clicks a button again and again while Enter is held on it.
pub fn click_once(event: KeyEvent) {
  if event.repeat { event.prevent_default() }
}

pub view KeysPanel() {
  <div class="panel wide-only">
    <details>
      <summary>"Keyboard"</summary>
      <p class="hint">"On a note, ← and → pick another, ↑ and ↓ move it, and Enter locks it."</p>
      <shortcuts.Sheet commands={commands}/>
    </details>
  </div>
}
