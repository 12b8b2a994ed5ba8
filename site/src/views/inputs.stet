// The screen on which the player describes himself.
import fields
import unicode
import extra/data_table { actions_column, column }
import widgets/toasts
import ../game { Job }
import ../names { name_problem }
import ../player { Effort, Input, InputId, LayerLimit, Source, long_press_name }
import ../side_effects { lost_long_presses, lost_pin }
import ../state
import ../workspace { Workspace }
import ./chips { InputChip, SourceIcon }
import ./combinable { Combinable }
import ./editing { AddButton, EditButton, EditDialog, NameField, OneOf, Tick }
import ./habits { Habits }
import ./long_presses { LongPressTimes }
import ./tables { all_rows }

const layer_limits: List<LayerLimit> = [1, 2, 3, 4]

// Every edit of an input goes through here. It's one step of Undo, and he's told of any long press
// that it takes away.
pub fn change_inputs(make_change: fn(edit Workspace)) {
  before = copy state.workspace
  state.change(make_change)
  for notice in lost_long_presses(before, state.workspace) { toasts.show(notice, duration: 10s) }
}

pub view InputsScreen() {
  <div class="with-aside">
    <div class="stack">
      <InputList/>
      if state.player.equipment().size > 1 { <Combinable/> }
    </div>
    <aside class="stack">
      <Habits/>
      <section class="panel">
        <hgroup>
          <h2>"Layers"</h2>
          <p>
            "When inputs run out, one of them steps through layers that give the others new jobs."
          </p>
        </hgroup>
        <OneOf
          legend="The most I want to keep track of"
          options={layer_limits}
          chosen={state.player.layer_limit}
          on.choose={state.change_player(it => it.layer_limit = value)}
        >
          view label(limit) { "{limit}" }
        </OneOf>
      </section>
      <LongPressTimes/>
    </aside>
  </div>
}

data Row { id: Int, name: Text, effort: Text, holding: Text }
pub Row is fields.Fields

fn row_of(id: InputId, input: Input) -> Row {
  holding = if input.is_joystick() {
    "Steering"
  } else if state.player.long_press_on(id) is not none {
    "Taps, holds and long presses"
  } else if input.can_hold {
    "Taps and holds"
  } else {
    "Taps only"
  }

  Row { id: Int(id), name: input.name, effort: input.effort.label, holding }
}

view InputList() {
  var is_adding = false
  var editing: InputId? = none
  live columns = [
    column("name", "Input", sortable: false),
    column("effort", "Effort", sortable: false),
    column("holding", "Good for", sortable: false),
    actions_column("Edit", width: 68),
  ]
  live table = data_table.table(
    state.player.equipment().map(row_of),
    row => "{row.id}",
    @columns,
    query: all_rows,
  )

  <section class="panel">
    <header>
      <hgroup>
        <h2>"What I play with"</h2><p>"Easy inputs get the actions that you need most."</p>
      </hgroup>
      <AddButton label="Add an input" on.click={@is_adding = true}/>
    </header>
    <data_table.Table
      table={@table}
      label="Inputs"
      class="input-list"
      empty="Add each joystick, sensor and switch that you use."
    >
      view cell(row, field) {
        match field {
          "name" => <InputChip id={InputId(row.id)}/>
          "actions" => <EditButton subject={row.name} on.click={@editing = InputId(row.id)}/>
          else => "{@table.cell_text(row, field)}"
        }
      }
    </data_table.Table>
  </section>
  if @is_adding { <InputDialog id={none} on.close={@is_adding = false}/> }
  if @editing is some(id) { <InputDialog id={id} on.close={@editing = none}/> }
}

// `id` is none for a new input.
view InputDialog(id: InputId?, on.close) {
  var draft: Input = if id is some(it) {
    state.player.inputs[it]
  } else {
    Input { name: "", source: :sip }
  }

  var can_long_press = id is some(it) and state.player.long_press_on(it) is not none
  live others = state.player.inputs.filter((other, _) => state.player.switch_of(other) != id)
  live taken = @others.map((_, input) => input.name)

  fn problem() -> Text? {
    if name_problem(@draft.name, @taken) is some(found) { return found }
    if not (@can_long_press and @draft.offers_long_press()) { return none }
    name_problem(long_press_name(unicode.trim(@draft.name)), @taken)
  }

  fn save() {
    input = Input {
      ..@draft,
      name: unicode.trim(@draft.name),
      can_hold: @draft.can_hold or @draft.is_joystick(),
    }

    var unpinned = List<Job>()
    change_inputs(it => {
      changed = id else it.player.add_input(input)
      unpinned = it.change_input(changed, input, can_long_press: @can_long_press)
    })

    for job in unpinned {
      toasts.show(lost_pin(state.mode.name_of(job), input), duration: 10s)
    }
  }

  <EditDialog
    title={if id is none { "New input" } else { "Edit input" }}
    problem={problem()}
    can_remove={id is not none}
    on.save={save()}
    on.remove={if id is some(removed) { change_inputs(it => it.remove_input(removed)) }}
    on.close={on.close()}
  >
    <NameField name={edit @draft.name}/>
    <OneOf
      legend="Kind"
      options={Source.all}
      chosen={@draft.source}
      on.choose={@draft.source = value}
    >
      view label(source) { <SourceIcon source={source}/> {source.label} }
    </OneOf>
    <OneOf
      legend="Effort"
      options={Effort.all}
      chosen={@draft.effort}
      on.choose={@draft.effort = value}
    >
      view label(effort) { {effort.label} }
    </OneOf>
    if not @draft.is_joystick() {
      <Tick
        label="I can hold it"
        hint="If not, a held action on it becomes a toggle."
        is_on={edit @draft.can_hold}
      />
    }
    if @draft.offers_long_press() {
      <Tick
        label="I can long-press it"
        hint="A long press can take a second action. Your adapter has to tell it from a short one."
        is_on={edit @can_long_press}
      />
    }
  </EditDialog>
}
