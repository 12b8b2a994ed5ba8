// Saying which of a mode's actions have to be performed together.
import text_search
import widgets/combobox { MultiSelect, Option }
import ../game { ActionId, Combination }
import ../state
import ./editing { AddButton, EditButton, EditDialog }

pub view Combinations() {
  var is_adding = false
  var editing: Int? = none

  <section class="panel">
    <hgroup>
      <h2>"Needed together"</h2>
      <p>"Actions that have to happen at the same time, such as moving while you jump."</p>
    </hgroup>
    if state.mode.combinations.is_empty() {
      <p class="muted">"There are none yet. It takes two actions or more."</p>
    }
    <ul class="list combinations">
      for at, combination in state.mode.combinations key at {
        title = state.mode.title_of(combination)
        <li>
          <div>{title}</div>
          <EditButton subject={title} disabled={state.is_locked} on.click={@editing = at}/>
        </li>
      }
    </ul>
    <AddButton
      label="Add a combination"
      disabled={state.is_locked or state.mode.actions.size < 2}
      on.click={@is_adding = true}
    />
  </section>
  if @is_adding {
    <CombinationDialog position={none} on.close={@is_adding = false}/>
  }
  if @editing is some(at) {
    <CombinationDialog position={at} on.close={@editing = none}/>
  }
}

fn option_of(id: ActionId) -> Option {
  Option { value: "{Int(id)}", label: state.mode.name_of(:action(id)) }
}

// `position` is none for a new combination.
view CombinationDialog(position: Int?, on.close) {
  var actions: List<ActionId> = if position is some(at) {
    state.mode.combinations[at].actions
  } else {
    []
  }

  var search = ""
  live options =
    state.mode.actions.keys().map(option_of).filter(it => text_search.contains(it.label, @search))

  fn save() {
    state.change_mode(mode => match position {
      some(at) => mode.combinations[at] = Combination { actions: @actions }
      none => mode.add_combination(@actions)
    })
  }

  <EditDialog
    title={if position is none { "New combination" } else { "Edit combination" }}
    problem={problem_with(@actions, position)}
    can_remove={position is not none}
    on.save={save()}
    on.remove={if position is some(at) { state.change_mode(it => _ = it.combinations.remove(at)) }}
    on.close={on.close()}
  >
    <div class="picker">
      <label for="together">"Actions needed together"</label>
      <MultiSelect
        id="together"
        chosen={@actions.map(option_of)}
        options={@options}
        on.search={@search = value}
        on.change={
          @actions = value.filter_map(it => it.value.to_int()).map(number => ActionId(number))
        }
      />
    </div>
  </EditDialog>
}

fn problem_with(actions: [ActionId], position: Int?) -> Text? {
  if actions.size < 2 { return "Choose at least two actions." }
  twin = try state.mode.find_combination(actions)
  if twin == position { none } else { "That combination is already listed." }
}
