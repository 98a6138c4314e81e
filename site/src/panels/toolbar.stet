// The buttons above the score.
import icons { Icon }
import ../keeping/menu { KeepMenu }
import ../keys
import ../player
import ../studio

pub view Toolbar() {
  <div class="toolbar">
    <button
      class="primary sing"
      disabled={studio.finished is none}
      on.click={player.toggle()}
      on.keydown.enter={keys.click_once(event)}
    >
      if player.is_singing {
        <Icon name={icons.square}/> "Stop"
      } else {
        <Icon name={icons.play}/> "Sing"
      }
    </button>
    <Mutes/>
    <button
      disabled={studio.locks.size == studio.tune.notes.size}
      on.click={studio.regrow()}
      on.keydown.enter={keys.click_once(event)}
    >
      <Icon name={icons.sprout}/>"Regrow"
    </button>
    <button
      class="ghost icon"
      aria-label="Unlock all"
      data-tip="Unlock all"
      disabled={studio.locks.is_empty()}
      on.click={studio.toggle_locks(studio.locks)}
    >
      <Icon name={icons.lock_open}/>
    </button>
    <button
      class="ghost icon"
      aria-label="Undo"
      data-tip="Undo"
      disabled={not studio.can_undo}
      on.click={studio.step_back()}
    >
      <Icon name={icons.undo_2}/>
    </button>
    <button
      class="ghost icon"
      aria-label="Redo"
      data-tip="Redo"
      disabled={not studio.can_redo}
      on.click={studio.step_forward()}
    >
      <Icon name={icons.redo_2}/>
    </button>
    <KeepMenu/>
  </div>
}

view Mutes() {
  <div class="mutes">
    for singer in 0..studio.tune.dials.singers {
      is_heard = not player.muted.has(singer)
      part = if studio.current.name_of(singer) is some(name) {
        "{name}'s part"
      } else {
        "this part"
      }
      <button
        class="plain singer-{singer}"
        aria-label="Hear singer {singer + 1}"
        aria-pressed={is_heard}
        data-tip={if is_heard { "Mute {part}, to sing it yourself" } else { "Hear {part} again" }}
        on.click={player.toggle_muted(singer)}
      >
        "{singer + 1}"
      </button>
    }
  </div>
}
