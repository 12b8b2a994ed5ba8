// The player's usual setup, which every proposal tries to stay close to.
import icons { Icon }
import unicode
import widgets/toasts
import ../adopting { missing_habits, with_usual }
import ../game { next_layer, pause }
import ../names { free_names, name_problem }
import ../player { Habit, InputId }
import ../samples { common_actions }
import ../state
import ./chips { InputChip }
import ./editing { AddButton, EditDialog, OneOf, SuggestedNameField }

const likely_names = common_actions + [pause.name, next_layer.name]

pub view Habits() {
  var is_adding = false
  var editing: Habit? = none

  <section class="panel">
    <hgroup>
      <h2>"My usual setup"</h2>
      <p>"An action with one of these names goes where you expect it, if it can."</p>
    </hgroup>
    <ul class="bare habits">
      for id, _ in state.player.inputs key id {
        habits = state.player.habits.filter(habit => habit.input == id)
        if habits.is_empty() { continue }
        <li>
          <InputChip id={id}/>
          <div>
            for at, habit in habits key at {
              <button aria-label="Edit the habit {habit.name}" on.click={@editing = habit}>
                {habit.name}
              </button>
            }
          </div>
        </li>
      }
    </ul>
    <AddButton
      label="Add a habit"
      disabled={state.player.inputs.is_empty()}
      on.click={@is_adding = true}
    />
  </section>
  if @is_adding {
    <HabitDialog habit={none} on.close={@is_adding = false}/>
  }
  if @editing is some(habit) { <HabitDialog habit={habit} on.close={@editing = none}/> }
}

// `habit` is none for a new one.
view HabitDialog(habit: Habit?, on.close) {
  var name: Text = habit?.name else ""
  var input: InputId? = habit?.input
  live old_name: Text = habit?.name else ""
  live taken = state.player.habits.map(it => it.name).filter(it => it != @old_name)
  live problem: Text? = if @input is none {
    "Choose its input."
  } else {
    name_problem(@name, @taken)
  }

  fn save() {
    saved = Habit { name: unicode.trim(@name), input: @input else return }
    state.change(it => match habit {
      some(before) => it.change_habit(before.name, saved)
      none => it.player.set_habit(saved.name, saved.input)
    })
  }

  <EditDialog
    title={if habit is none { "New habit" } else { "Edit habit" }}
    problem={@problem}
    can_remove={habit is not none}
    on.save={save()}
    on.remove={state.change_player(it => it.forget_habit(@old_name))}
    on.close={on.close()}
  >
    <SuggestedNameField name={edit @name} suggestions={free_names(likely_names, @taken)}/>
    <OneOf
      legend="I usually put it on"
      options={state.player.inputs.keys()}
      chosen={@input}
      on.choose={@input = value}
    >
      view label(id) { {state.player.input_name(id)} }
    </OneOf>
  </EditDialog>
}

// Turns the open mode's pairings into habits, which saves typing them in.
pub view AdoptButton() {
  live missing = missing_habits(state.layout).size

  fn adopt() {
    (count, before) = (@missing, copy state.layout)
    state.change(it => it = with_usual(it, before))
    toasts.show("Saved {count.with_noun("habit", "habits")} to your usual setup.", kind: :success)
  }

  <button disabled={@missing == 0} on.click={adopt()}>
    <Icon name={icons.heart}/>"Make this my usual"
  </button>
}
