// Choosing the open game and mode, and adding, renaming or removing one.
import unicode
import ../game { Mode }
import ../names { name_problem }
import ../state
import ../steps
import ./editing { AddButton, EditDialog, NameField, Tick }

type Form = new_game | edit_game | new_mode | edit_mode

pub view GameBar() {
  <div class="row game-bar screen-only">
    <select
      aria-label="Game"
      value={state.workspace.game_index()}
      on.change={state.open_game(value)}
    >
      for index, game in state.workspace.games key index {
        <option value={index}>{game.name}</option>
      }
    </select>
    if steps.current != :sheet { <Modes/> }
    <GameButtons/>
  </div>
}

view Modes() {
  <div class="segmented" role="group" aria-label="Mode">
    for index, mode in state.game.modes key index {
      <button
        aria-pressed={index == state.workspace.mode_index()}
        on.click={state.open_mode(index)}
      >
        {mode.name}
        unplaced = state.layouts.get(index)?.unplaced().size else 0
        if unplaced > 0 { " " <span class="badge warning">"{unplaced} unplaced"</span> }
      </button>
    }
  </div>
}

view GameButtons() {
  var form: Form? = none

  <div class="row end">
    if steps.current == :game {
      <AddButton
        label="New mode"
        class="ghost"
        disabled={state.is_locked}
        on.click={@form = :new_mode}
      />
      <button class="ghost" disabled={state.is_locked} on.click={@form = :edit_mode}>
        "Edit mode"
      </button>
      <button class="ghost" on.click={@form = :edit_game}>"Edit game"</button>
    }
    <AddButton label="New game" class="ghost" on.click={@form = :new_game}/>
  </div>

  open_form = @form else return

  match open_form {
    :new_game | :edit_game => <GameDialog is_new={@form == :new_game} on.close={@form = none}/>
    :new_mode | :edit_mode => <ModeDialog is_new={@form == :new_mode} on.close={@form = none}/>
  }
}

view GameDialog(is_new: Bool, on.close) {
  var name: Text = if is_new { "" } else { state.game.name }
  live taken =
    state.workspace.games.map(it => it.name).filter(it => is_new or it != state.game.name)

  fn save() {
    typed = unicode.trim(@name)
    state.change(it => if is_new { it.add_game(typed) } else { it.game().name = typed })
    steps.go_to(:game)
  }

  <EditDialog
    title={if is_new { "New game" } else { "Edit game" }}
    problem={name_problem(@name, @taken)}
    can_remove={not is_new and state.workspace.games.size > 1}
    on.save={save()}
    on.remove={state.change(it => it.remove_game())}
    on.close={on.close()}
  >
    <NameField name={edit @name}/>
  </EditDialog>
}

view ModeDialog(is_new: Bool, on.close) {
  var name: Text = if is_new { "" } else { state.mode.name }
  var is_copy = false
  live taken = state.game.modes.map(it => it.name).filter(it => is_new or it != state.mode.name)

  fn save() {
    typed = unicode.trim(@name)
    if not is_new { return state.change_mode(it => it.name = typed) }
    mode = if @is_copy { Mode { ..state.mode, name: typed } } else { Mode { name: typed } }
    state.change(it => it.add_mode(mode))
  }

  <EditDialog
    title={if is_new { "New mode" } else { "Edit mode" }}
    problem={name_problem(@name, @taken)}
    can_remove={not is_new and state.game.modes.size > 1}
    on.save={save()}
    on.remove={state.change(it => it.remove_mode())}
    on.close={on.close()}
  >
    <NameField name={edit @name}/>
    if is_new {
      <Tick
        label="Start from {state.mode.name}"
        hint="Copies its actions, combinations and pins."
        is_on={edit @is_copy}
      />
    }
  </EditDialog>
}
