// Says why an action is unplaced, and what might make room for it.
import ./fit { may_use, must_be_held }
import ./game { Job }
import ./layout { Layout }
import ./pin_choices { pin_clash }
import ./player { InputId, LayerLimit }
import ./wording { hold_clash, listed, what_it_needs }

pub fn why_unplaced(layout: Layout, job: Job) -> Text {
  if layout.held_back.has(job) { return "The game is locked. Unlocking it may make room." }
  player = layout.player
  mode = layout.mode
  action = mode.action(job) else panic("the job comes from this layout")
  pin = mode.pins.get(job).map(input => player.input_name(input))
  usable = player.inputs.keys().filter(input => may_use(player, mode, job, input))
  if usable.is_empty() {
    lack = if pin is some(name) {
      "but it's pinned to {name}"
    } else {
      "and you haven't listed one"
    }

    pinned = if mode.pins.get(job) is some(id) { player.inputs.get(id) } else { none }
    return "It needs {what_it_needs(action, pinned)}, {lack}."
  }

  if layout.layer_count == 0 { return "Nothing is placed until Pause has an input." }

  // A partner whose input combines with all the usable ones isn't in the way.
  partners = layout.pairings.filter(it => {
    mode.needs_together(job, it.job)
      and not usable.all(input => player.can_combine(input, it.input))
  })

  open = open_inputs(layout, job)
  if open.is_empty() {
    actions = listed(partners.map(it => mode.name_of(it.job)))
    inputs = listed(
      player.inputs.keys()
        .filter(id => partners.any(it => it.input == id))
        .map(id => player.input_name(id))
    )
    subject = if pin is some(name) {
      "its pin, {name}, doesn't combine"
    } else {
      "no input that suits it combines"
    }

    return "It's needed with {actions}, and {subject} with {inputs}."
  }

  // An unpinned action that's on its pin isn't what kept it from there.
  free = open.filter(input => pin is not none or layout.pairings.all(it => it.input != input))
  if free.filter_map(input => hold_in_the_way(layout, job, input)).first() is some(hold) {
    lead = if pin is some(name) { "It's pinned to {name}" } else { "Every other input is taken" }
    return "{lead}, and holding {hold}."
  }

  if pin is some(name) { return "It's pinned to {name}, which is taken." }
  if must_be_held(mode, job) and open.all(input => player.long_press_on(input) is not none) {
    return "{no_room(layout)} A switch that's held can't have a long press on that layer."
  }

  no_room(layout)
}

// The inputs that suit a job, and combine with those of all that's needed with it.
fn open_inputs(layout: Layout, job: Job) -> List<InputId> {
  partners = layout.pairings.filter(it => layout.mode.needs_together(job, it.job))
  layout.player.inputs.keys().filter(input => {
    may_use(layout.player, layout.mode, job, input)
      and partners.all(it => layout.player.can_combine(input, it.input))
  })
}

fn hold_in_the_way(layout: Layout, job: Job, input: InputId) -> Text? {
  layout.pairings
    .filter_map(it => hold_clash(layout.player, layout.mode, (job, input), (it.job, it.input)))
    .first()
}

fn no_room(layout: Layout) -> Text {
  player = layout.player
  taken = "Every input that could do it is taken"
  if stuck_next_layer(layout) is some(input) {
    "{taken}, and there can't be more layers while Next layer is pinned to {player.input_name(input)}."
  } else if LayerLimit.of(player.layer_limit + 1) is none {
    "{taken}. Another input may make room."
  } else {
    "{taken}. Another input, or a higher limit on layers, may make room."
  }
}

// The input that Next layer is pinned to, if it can't have that one. Pins in place aren't what kept
// it from there, since the search wasn't told of them.
fn stuck_next_layer(layout: Layout) -> InputId? {
  if layout.layer_count > 1 { return none }
  pin = try layout.mode.pins.get(:next_layer)
  clash = pin_clash(layout.player, layout.mode.without_pins_in_place(), :next_layer, pin)
  if clash is none { none } else { pin }
}

// The switches whose long presses he might tick, if his inputs have run out. They have if a switch
// has jobs on different layers, or if an action is left out that one of his switches could do.
pub fn long_presses_to_suggest(layout: Layout) -> List<InputId> {
  player = layout.player
  switches = player.switches()
  has_run_out = switches.any(id => layout.pairings.count(it => it.input == id) > 1)
    or layout.unplaced().any(job => open_inputs(layout, job).any(id => switches.has(id)))
  if not has_run_out or layout.mode.is_locked() { return [] }
  switches.filter(id => player.inputs[id].offers_long_press() and player.long_press_on(id) is none)
}
