// The screen on which the player describes the open mode of the game.
import fields
import unicode
import extra/data_table { actions_column, column }
import ../game { Action, ActionId, Frequency, Gesture, next_layer, pause }
import ../names { free_names, name_problem }
import ../needs { habit_for }
import ../player { usual_input }
import ../samples { common_actions }
import ../state
import ./chips { InputChip }
import ./combinations { Combinations }
import ./editing { AddButton, EditButton, EditDialog, OneOf, SuggestedNameField, Tick }
import ./tables { all_rows }

pub view GameScreen() {
  <div class="with-aside"><ActionList/><Combinations/></div>
}

data Row { id: Int, name: Text, gesture: Text, frequency: Text }
pub Row is fields.Fields

fn row_of(id: ActionId, action: Action) -> Row {
  gesture = if action.gesture == :hold and action.may_toggle {
    "Hold or toggle"
  } else {
    action.gesture.label
  }

  layers = if action.is_on_every_layer { ", on every layer" } else { "" }
  Row { id: Int(id), name: action.name, gesture, frequency: "{action.frequency.label}{layers}" }
}

view ActionList() {
  var is_adding = false
  var editing: ActionId? = none
  live columns = [
    column("name", "Action", sortable: false),
    column("gesture", "How", sortable: false),
    column("frequency", "Needed", sortable: false),
    column("habit", "My usual input", has_data: false),
    actions_column("Edit", width: 68),
  ]
  live table =
    data_table.table(state.mode.actions.map(row_of), row => "{row.id}", @columns, query: all_rows)

  <section class="panel">
    <header>
      <hgroup>
        <h2>"What this mode asks for"</h2>
        <p>"Pause is always included, so there's no need to list it."</p>
      </hgroup>
      <AddButton label="Add an action" disabled={state.is_locked} on.click={@is_adding = true}/>
    </header>
    <data_table.Table
      table={@table}
      label="Actions"
      class="action-list"
      empty="Add the actions from the game's controls screen."
    >
      view cell(row, field) {
        match field {
          "name" => <strong>{row.name}</strong>
          "habit" => <UsualInput id={ActionId(row.id)}/>
          "actions" => <EditButton
            subject={row.name}
            disabled={state.is_locked}
            on.click={@editing = ActionId(row.id)}
          />
          else => "{@table.cell_text(row, field)}"
        }
      }
    </data_table.Table>
  </section>
  if @is_adding { <ActionDialog id={none} on.close={@is_adding = false}/> }
  if @editing is some(id) { <ActionDialog id={id} on.close={@editing = none}/> }
}

view UsualInput(id: ActionId) {
  action = state.mode.actions.get(id) else return

  if habit_for(state.player, action) is some(input) {
    <InputChip id={input}/>
  } else {
    <span class="muted">"None yet"</span>
  }
}

// `id` is none for a new action.
view ActionDialog(id: ActionId?, on.close) {
  var draft: Action = if id is some(it) { state.mode.actions[it] } else { Action { name: "" } }
  live others = state.mode.actions.filter((other, _) => other != id).map((_, action) => action.name)
  live taken = @others + [pause.name, next_layer.name]
  live suggestions = free_names(state.player.habits.map(it => it.name) + common_actions, @taken)

  fn save() {
    action = Action { ..@draft, name: unicode.trim(@draft.name) }
    state.change_mode(mode => if id is some(it) {
      mode.actions[it] = action
    } else {
      _ = mode.add_action(action)
    })
  }

  <EditDialog
    title={if id is none { "New action" } else { "Edit action" }}
    problem={name_problem(@draft.name, @taken)}
    can_remove={id is not none}
    on.save={save()}
    on.remove={if id is some(removed) { state.change_mode(it => it.remove_action(removed)) }}
    on.close={on.close()}
  >
    <SuggestedNameField name={edit @draft.name} suggestions={@suggestions}/>
    <OneOf
      legend="How it's performed"
      options={Gesture.all}
      chosen={@draft.gesture}
      on.choose={@draft.gesture = value}
    >
      view label(gesture) { {gesture.label} }
    </OneOf>
    if @draft.gesture == :hold {
      <Tick
        label="It may be a toggle"
        hint="One press turns it on, and the next turns it off."
        is_on={edit @draft.may_toggle}
      />
    }
    <OneOf
      legend="How often it's needed"
      options={Frequency.all}
      chosen={@draft.frequency}
      on.choose={@draft.frequency = value}
    >
      view label(frequency) { {frequency.label} }
    </OneOf>
    <Tick
      label="Keep it on every layer"
      hint="It gets an input all to itself, as Pause does."
      is_on={edit @draft.is_on_every_layer}
    />
    if usual_input(state.player.habits, @draft.name) is none {
      <FeelsLike habit={edit @draft.feels_like}/>
    }
  </EditDialog>
}

view FeelsLike(edit habit: Text) {
  <label>
    "It feels like"
    <select value={edit @habit}>
      <option value="">"Nothing in my usual setup"</option>
      for at, usual in state.player.habits key at {
        <option value={usual.name}>"{usual.name} ({state.player.input_name(usual.input)})"</option>
      }
      if @habit != "" and not state.player.habits.any(it => it.name == @habit) {
        <option value={@habit}>{@habit}</option>
      }
    </select>
  </label>
}
