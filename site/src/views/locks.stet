// Locking the open game, and what the screens say of a lock.
import icons { Icon }
import widgets/toasts
import ../comparing { is_marked_as_changed }
import ../locking { lock_game, unlock_game }
import ../notices { lock_notices }
import ../sheet { lock_note }
import ../state
import ../steps

var last_seen = state.workspace

// This follows the workspace itself, so he's told after an Undo or a change in another tab too.
task tell_of_locks {
  restart on state.workspace

  for notice in lock_notices(@last_seen, state.workspace) {
    match notice {
      :unlocked(text) => toasts.show(text, duration: 10s)
      :changed(text) => toasts.show(text, kind: :warning, duration: 0s)
    }
  }

  @last_seen = state.workspace
}

pub view LockButton() {
  fn lock_or_unlock() {
    if state.is_locked {
      state.change(it => unlock_game(edit it))
    } else {
      state.change(it => lock_game(edit it))
    }
  }

  <button on.click={lock_or_unlock()}>
    <Icon name={if state.is_locked { icons.lock_open } else { icons.lock }}/>
    if state.is_locked { "Unlock" } else { "Lock this game" }
  </button>
}

pub view LockNote() {
  note = lock_note(state.layouts) else return

  <p class="lock-note" class.changed={state.layouts.any(is_marked_as_changed)}>
    <Icon name={icons.lock}/>
    <span>
      <strong>{note}</strong>
      if steps.current != :sheet { " To edit it, unlock it on the setup sheet." }
    </span>
  </p>
}
