// Pinning an action to an input, so that the proposal has to work round it.
import icons { Icon }
import widgets/dialog
import widgets/toasts
import ../fit { fit_of }
import ../game { Job }
import ../needs { habit_for }
import ../pin_choices { pin_obstacle, stranded_by }
import ../pinning { with_pin }
import ../player { InputId }
import ../side_effects { side_effects }
import ../state
import ../wording { listed }
import ./chips { InputChip }

fn set_pin(job: Job, input: InputId?) {
  before = copy state.layout
  state.change_mode(mode => if input is some(id) {
    mode = with_pin(before, job, id)
  } else {
    mode.unpin(job)
  })

  effects = side_effects(before, state.layout, except: job)
  if not effects.is_empty() { toasts.show(effects.join(" "), duration: 10s) }
}

pub view PinButton(job: Job) {
  is_pinned = state.mode.pins.has(job)
  input = state.layout.pairing_of(job)?.input

  <button
    class="ghost icon pin"
    aria-label="Pin {state.mode.name_of(job)}"
    aria-pressed={is_pinned}
    disabled={state.is_locked or (not is_pinned and input is none)}
    on.click={set_pin(job, if is_pinned { none } else { input })}
  >
    <Icon name={icons.pin}/>
  </button>
}

pub view PinDialog(job: Job, on.close) {
  fn pin_to(input: InputId) {
    set_pin(job, input)
    on.close()
  }

  <dialog.Dialog aria-labelledby="pin-title" on.close={on.close()}>
    <div class="stack">
      <hgroup>
        <h2 id="pin-title">"Pin {state.mode.name_of(job)} to…"</h2>
        <p>"Whatever isn't pinned may move to make room."</p>
      </hgroup>
      <div class="choices">
        for id, _ in state.player.inputs key id { <Choice job={job} id={id} on.pick={pin_to(id)}/> }
      </div>
      <button on.click={on.close()}>"Cancel"</button>
    </div>
  </dialog.Dialog>
}

view Choice(job: Job, id: InputId, on.pick) {
  obstacle = pin_obstacle(state.player, state.mode, job, id)
  detail = obstacle else facts_about(job, id).join(" · ")

  <button
    class="choice"
    aria-label="Pin to {state.player.input_name(id)}"
    aria-description={detail}
    aria-current={state.layout.pairing_of(job)?.input == id}
    disabled={obstacle is not none}
    on.click={on.pick()}
  >
    <InputChip id={id}/>
    <small>{detail}</small>
  </button>
}

fn facts_about(job: Job, id: InputId) -> List<Text> {
  users = state.layout.pairings.filter(it => it.input == id).map(it => state.mode.name_of(it.job))
  var facts: List<Text> = [if users.is_empty() { "Free" } else { "Now {users.join(", ")}" }]
  if state.mode.action(job) is some(action) and habit_for(state.player, action) == id {
    facts.push("Your usual")
  }

  if fit_of(state.player, state.mode, job, id) == :toggle { facts.push("As a toggle") }
  stranded = stranded_by(state.player, state.mode, job, id).map(it => state.mode.name_of(it))
  if not stranded.is_empty() { facts.push("Would leave {listed(stranded)} unplaced") }
  facts
}
