// The player's inputs beside the mode's actions, with a wire for each pairing.
import icons { Icon }
import ../figures { familiarity }
import ../game { Job }
import ../layout { Pairing, main_layer }
import ../player { Input }
import ../state
import ../wording { layer_name, layers_text }
import ./chips { InputChip, SourceIcon }
import ./pins { PinButton, PinDialog }

pub view Board() {
  var chosen_layer: Int? = none
  live layer = if @chosen_layer is some(chosen) and chosen < state.layout.layer_count {
    some(chosen)
  } else {
    none
  }

  var choosing_for: Job? = none

  // Next layer stays listed while it's pinned, so that it can be unpinned.
  live lists_next_layer = state.layout.layer_count > 1 or state.mode.pins.has(:next_layer)
  live jobs = (state.mode.jobs() + [Job.pause, Job.next_layer]).filter(
    job => job != :next_layer or @lists_next_layer
  )

  fn is_dimmed(job: Job) -> Bool {
    @layer is some(layer) and state.layout.pairing_of(job) is some(it) and not it.layers.has(layer)
  }

  <section class="panel">
    <header>
      <h2>"Proposed pairings"</h2>
      if state.layout.layer_count > 1 {
        <div class="segmented" role="group" aria-label="Layer to show">
          <button aria-pressed={@layer is none} on.click={@chosen_layer = none}>
            "All layers"
          </button>
          for each_layer in 0..state.layout.layer_count {
            <button aria-pressed={@layer == each_layer} on.click={@chosen_layer = each_layer}>
              {layer_name(each_layer)}
            </button>
          }
        </div>
      }
    </header>
    <div class="board">
      <ul class="bare inputs" aria-label="My inputs">
        for id, input in state.player.inputs key id { <InputRow input={input}/> }
      </ul>
      <div class="wires">
        <svg viewBox="0 0 100 100" preserveAspectRatio="none" aria-hidden="true">
          for row, job in @jobs key row {
            pairing = state.layout.pairing_of(job) else continue
            <Wire pairing={pairing} end={middle_of(row, @jobs.size)} is_dimmed={is_dimmed(job)}/>
          }
        </svg>
      </div>
      <ul class="bare jobs" aria-label="The game's actions">
        for row, job in @jobs key row {
          <JobRow job={job} is_dimmed={is_dimmed(job)} on.choose={@choosing_for = job}/>
        }
      </ul>
    </div>
    if state.layout.pairing_of(:next_layer) is some(next) {
      <small class="legend">
        "A dotted wire works only on a later layer. {state.player.input_name(next.input)} steps through the layers, and back to the main one."
      </small>
    }
  </section>
  if @choosing_for is some(job) { <PinDialog job={job} on.close={@choosing_for = none}/> }
}

// The rows of each list share the board's height equally, so a wire needs no measuring.
fn middle_of(row: Int, row_count: Int) -> F64 { (F64(row) + 0.5) * 100.0 / F64(row_count) }

view Wire(pairing: Pairing, end: F64, is_dimmed: Bool) {
  inputs = state.player.inputs
  input = inputs.get(pairing.input) else return
  from = middle_of(inputs.keys().find(pairing.input) else return, inputs.size).to_fixed(2)
  to = end.to_fixed(2)

  <path
    class="from-{input.source.name}"
    class.layered={not pairing.layers.has(main_layer)}
    class.dimmed={is_dimmed}
    d="M0 {from} C55 {from} 45 {to} 100 {to}"
  />
}

view InputRow(input: Input) {
  <li class="from-{input.source.name}" class.long={input.is_long_press()}>
    if input.is_long_press() {
      <strong>{input.name}</strong>
    } else {
      <span class="emblem"><SourceIcon source={input.source}/></span>
      <div>
        <strong>{input.name}</strong>
        <small>
          {input.effort.label} if not input.can_hold { ", taps only" }
        </small>
      </div>
    }
  </li>
}

view JobRow(job: Job, is_dimmed: Bool, on.choose) {
  action = state.mode.action(job) else return
  found = state.layout.pairing_of(job)
  input = if found is some(it) { state.player.inputs.get(it.input) } else { none }

  <li class="from-{input?.source.name else "nothing"}" class.dimmed={is_dimmed}>
    <div class="what">
      <strong>{action.name}</strong>
      if state.layout.is_toggle(job) { " " <span class="badge">"Toggle"</span> }
      if found is some(pairing) { <Note pairing={pairing}/> }
    </div>
    <button
      class="ghost choose"
      aria-label="Choose an input for {action.name}"
      aria-description={input?.name}
      disabled={state.is_locked}
      on.click={on.choose()}
    >
      if found is some(pairing) {
        <InputChip id={pairing.input}/>
      } else if job == :next_layer {
        <span class="badge">"Not used"</span>
      } else {
        <span class="badge warning">"Unplaced"</span>
      }
      if not state.is_locked { <Icon name={icons.chevron_down}/> }
    </button>
    <PinButton job={job}/>
  </li>
}

view Note(pairing: Pairing) {
  <small>
    if state.layout.layer_count > 1 { "{layers_text(state.layout, pairing)} · " }
    match familiarity(state.layout, pairing) {
      :usual => <span class="success">"As usual"</span>
      :moved_from(habit) => <span class="warning">"Usually {state.player.input_name(habit)}"</span>
      :no_habit => "New to you"
    }
  </small>
}
