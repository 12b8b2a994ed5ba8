// Says why an action is unplaced, and what might make room for it.
import ./fit { may_use, must_be_held }
import ./game { Job }
import ./layout { Layout }
import ./pin_choices { pin_clash }
import ./player { InputId, LayerLimit }
import ./wording { hold_clash, listed, what_it_needs }

// What keeps an action from having an input. `clash` says what can't be held.
type Obstacle = lock | no_suitable_input | no_pause | partners | hold(clash: Text) | inputs_taken

pub fn why_unplaced(layout: Layout, job: Job) -> Text {
  pin = layout.mode.pins.get(job).map(input => layout.player.input_name(input))
  match (obstacle_to(layout, job), pin) {
    (:lock, _) => "The game is locked. Unlocking it may make room."
    (:no_suitable_input, some(name)) => "{needs_text(layout, job)}, but it's pinned to {name}."
    (:no_suitable_input, none) => "{needs_text(layout, job)}, and you haven't listed one."
    (:no_pause, _) => "Nothing is placed until Pause has an input."
    (:partners, some(name)) => partners_text(layout, job, "its pin, {name}, doesn't combine")
    (:partners, none) => partners_text(layout, job, "no input that suits it combines")
    (:hold(clash), some(name)) => "It's pinned to {name}, and holding {clash}."
    (:hold(clash), none) => "Every other input is taken, and holding {clash}."
    (:inputs_taken, some(name)) => "It's pinned to {name}, which is taken."
    (:inputs_taken, none) => "{no_room(layout)}{note_on_holding(layout, job)}"
  }
}

// Several may apply, and he's told of the first.
fn obstacle_to(layout: Layout, job: Job) -> Obstacle {
  if layout.held_back.has(job) { return :lock }
  if suitable_inputs(layout, job).is_empty() { return :no_suitable_input }
  if layout.layer_count == 0 { return :no_pause }
  open = open_inputs(layout, job)
  if open.is_empty() { return :partners }

  // An unpinned action that's on its pin isn't what kept it from there.
  is_pinned = layout.mode.pins.has(job)
  free = open.filter(input => is_pinned or layout.pairings.all(it => it.input != input))
  clash = free.filter_map(input => hold_in_the_way(layout, job, input)).first()
  if clash is some(words) { :hold(words) } else { :inputs_taken }
}

fn suitable_inputs(layout: Layout, job: Job) -> List<InputId> {
  layout.player.inputs.keys().filter(input => may_use(layout.player, layout.mode, job, input))
}

// The inputs that suit a job, and combine with those of all that's needed with it.
fn open_inputs(layout: Layout, job: Job) -> List<InputId> {
  partners = layout.pairings.filter(it => layout.mode.needs_together(job, it.job))
  suitable_inputs(layout, job)
    .filter(input => partners.all(it => layout.player.can_combine(input, it.input)))
}

fn hold_in_the_way(layout: Layout, job: Job, input: InputId) -> Text? {
  layout.pairings
    .filter_map(it => hold_clash(layout.player, layout.mode, (job, input), (it.job, it.input)))
    .first()
}

fn needs_text(layout: Layout, job: Job) -> Text {
  action = layout.mode.action(job) else panic("the job comes from this layout")
  pinned = if layout.mode.pins.get(job) is some(id) { layout.player.inputs.get(id) } else { none }
  "It needs {what_it_needs(action, pinned)}"
}

// `lack` says what doesn't combine with the inputs of those that the job is needed with.
fn partners_text(layout: Layout, job: Job, lack: Str) -> Text {
  (player, mode) = (layout.player, layout.mode)
  suitable = suitable_inputs(layout, job)

  // A partner whose input combines with all the suitable ones isn't in the way.
  partners = layout.pairings.filter(it => {
    mode.needs_together(job, it.job)
      and not suitable.all(input => player.can_combine(input, it.input))
  })

  actions = partners.map(it => mode.name_of(it.job))
  inputs = player.inputs.keys().filter(id => partners.any(it => it.input == id))
  "It's needed with {listed(actions)}, and {lack} with {listed(inputs.map(id => player.input_name(id)))}."
}

fn note_on_holding(layout: Layout, job: Job) -> Str {
  is_relevant = must_be_held(layout.mode, job)
    and open_inputs(layout, job).all(input => layout.player.long_press_on(input) is not none)
  if is_relevant {
    " A switch that's held can't have a long press on that layer."
  } else {
    ""
  }
}

fn no_room(layout: Layout) -> Text {
  player = layout.player
  taken = "Every input that could do it is taken"
  if stuck_next_layer(layout) is some(input) {
    "{taken}, and there can't be more layers while Next layer is pinned to {player.input_name(input)}."
  } else if LayerLimit.of(player.layer_limit + 1) is none {
    "{taken}. Another input may make room."
  } else {
    "{taken}. Another input, or a higher limit on layers, may make room."
  }
}

// The input that Next layer is pinned to, if it can't have that one. Pins in place aren't what kept
// it from there, since the search wasn't told of them.
fn stuck_next_layer(layout: Layout) -> InputId? {
  if layout.layer_count > 1 { return none }
  pin = try layout.mode.pins.get(:next_layer)
  clash = pin_clash(layout.player, layout.mode.without_pins_in_place(), :next_layer, pin)
  if clash is none { none } else { pin }
}

// The switches whose long presses he might tick, if his inputs have run out. They have if a switch
// has jobs on different layers, or if an action is left out that one of his switches could do.
pub fn long_presses_to_suggest(layout: Layout) -> List<InputId> {
  player = layout.player
  switches = player.switches()
  has_run_out = switches.any(id => layout.pairings.count(it => it.input == id) > 1)
    or layout.unplaced().any(job => open_inputs(layout, job).any(id => switches.has(id)))
  if not has_run_out or layout.mode.is_locked() { return [] }
  switches.filter(id => player.inputs[id].offers_long_press() and player.long_press_on(id) is none)
}
