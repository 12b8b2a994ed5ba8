// Explains a layout in the player's terms.
import ./fit { fit_of, is_too_late, may_use, must_be_held, sets_off }
import ./game { Action, Job, Mode }
import ./layout { Layout, Pairing }
import ./needs { habit_for }
import ./planner { propose }
import ./player { Input, InputId, LayerLimit, Player }
import ./wording { layer_name, listed }

pub type Familiarity = usual | moved_from(InputId) | no_habit

pub fn familiarity(layout: Layout, pairing: Pairing) -> Familiarity {
  action = layout.mode.action(pairing.job) else return :no_habit
  habit = habit_for(layout.player, action) else return :no_habit
  if habit == pairing.input { :usual } else { :moved_from(habit) }
}

// `placed` and `required` count Pause with the mode's actions.
pub data Summary { placed: Int, required: Int, habits_kept: Int, habits: Int, toggles: Int }

pub fn summary_of(layout: Layout) -> Summary {
  unplaced = layout.unplaced()
  required = layout.mode.actions.size + 1
  actions =
    (layout.pairings.map(it => it.job) + unplaced).filter_map(job => layout.mode.action(job))
  Summary {
    placed: required - unplaced.size,
    required,
    habits_kept: layout.pairings.count(it => familiarity(layout, it) == :usual),
    habits: actions.count(action => habit_for(layout.player, action) is not none),
    toggles: layout.pairings.count(it => layout.is_toggle(it.job)),
  }
}

pub fn why_unplaced(layout: Layout, job: Job) -> Text {
  if layout.held_back.has(job) { return "The game is locked. Unlocking it may make room." }
  player = layout.player
  mode = layout.mode
  action = mode.action(job) else panic("the job comes from this layout")
  pin = mode.pins.get(job).map(input => player.input_name(input))
  usable = player.inputs.keys().filter(input => may_use(player, mode, job, input))
  if usable.is_empty() {
    lack = if pin is some(name) {
      "but it's pinned to {name}"
    } else {
      "and you haven't listed one"
    }

    pinned = if mode.pins.get(job) is some(id) { player.inputs.get(id) } else { none }
    return "It needs {what_it_needs(action, pinned)}, {lack}."
  }

  if layout.layer_count == 0 { return "Nothing is placed until Pause has an input." }

  // A partner whose input combines with all the usable ones isn't in the way.
  partners = layout.pairings.filter(it => {
    mode.needs_together(job, it.job)
      and not usable.all(input => player.can_combine(input, it.input))
  })

  open = open_inputs(layout, job)
  if open.is_empty() {
    actions = listed(partners.map(it => mode.name_of(it.job)))
    inputs = listed(
      player.inputs.keys()
        .filter(id => partners.any(it => it.input == id))
        .map(id => player.input_name(id))
    )
    subject = if pin is some(name) {
      "its pin, {name}, doesn't combine"
    } else {
      "no input that suits it combines"
    }

    return "It's needed with {actions}, and {subject} with {inputs}."
  }

  // An unpinned action that's on its pin isn't what kept it from there.
  free = open.filter(input => pin is not none or layout.pairings.all(it => it.input != input))
  if free.filter_map(input => hold_in_the_way(layout, job, input)).first() is some(hold) {
    lead = if pin is some(name) { "It's pinned to {name}" } else { "Every other input is taken" }
    return "{lead}, and holding {hold}."
  }

  if pin is some(name) { return "It's pinned to {name}, which is taken." }
  if must_be_held(mode, job) and open.all(input => player.long_press_on(input) is not none) {
    return "{no_room(layout)} A switch that's held can't have a long press on that layer."
  }

  no_room(layout)
}

// The inputs that suit a job, and combine with those of all that's needed with it.
fn open_inputs(layout: Layout, job: Job) -> List<InputId> {
  partners = layout.pairings.filter(it => layout.mode.needs_together(job, it.job))
  layout.player.inputs.keys().filter(input => {
    may_use(layout.player, layout.mode, job, input)
      and partners.all(it => layout.player.can_combine(input, it.input))
  })
}

fn hold_in_the_way(layout: Layout, job: Job, input: InputId) -> Text? {
  layout.pairings
    .filter_map(it => hold_clash(layout.player, layout.mode, (job, input), (it.job, it.input)))
    .first()
}

// Says what can't be held, if one of two jobs would set off the other's long press.
fn hold_clash(player: Player, mode: Mode, a: (Job, InputId), b: (Job, InputId)) -> Text? {
  for ((held, switch), (other, long)) in [(a, b), (b, a)] {
    if not sets_off(player, mode, held, switch, long) { continue }
    return "{player.input_name(switch)} for {mode.name_of(held)} would set off {mode.name_of(other)} on its long press"
  }

  none
}

fn no_room(layout: Layout) -> Text {
  player = layout.player
  taken = "Every input that could do it is taken"
  if stuck_next_layer(layout) is some(input) {
    "{taken}, and there can't be more layers while Next layer is pinned to {player.input_name(input)}."
  } else if LayerLimit.of(player.layer_limit + 1) is none {
    "{taken}. Another input may make room."
  } else {
    "{taken}. Another input, or a higher limit on layers, may make room."
  }
}

// The input that Next layer is pinned to, if it can't have that one. Pins in place aren't what kept
// it from there, since the search wasn't told of them.
fn stuck_next_layer(layout: Layout) -> InputId? {
  if layout.layer_count > 1 { return none }
  pin = try layout.mode.pins.get(:next_layer)
  clash = pin_clash(layout.player, layout.mode.without_pins_in_place(), :next_layer, pin)
  if clash is none { none } else { pin }
}

fn what_it_needs(action: Action, offered: Input?) -> Str {
  match action.gesture {
    :steer => "a joystick"
    :hold if not action.may_toggle => "a switch that you can hold"
    _ if offered is some(input) and is_too_late(action, input) =>
      "a short press, since it's needed constantly"
    else => "a switch"
  }
}

// The switches whose long presses he might tick, if his inputs have run out. They have if a switch
// has jobs on different layers, or if an action is left out that one of his switches could do.
pub fn long_presses_to_suggest(layout: Layout) -> List<InputId> {
  player = layout.player
  switches = player.switches()
  has_run_out = switches.any(id => layout.pairings.count(it => it.input == id) > 1)
    or layout.unplaced().any(job => open_inputs(layout, job).any(id => switches.has(id)))
  if not has_run_out or layout.mode.is_locked() { return [] }
  switches.filter(id => player.inputs[id].offers_long_press() and player.long_press_on(id) is none)
}

// Says why a job can't be pinned to an input, or gives none if it can. Only other pins can be in
// the way, since everything else can move.
pub fn pin_obstacle(player: Player, mode: Mode, job: Job, input: InputId) -> Text? {
  if pin_clash(player, mode, job, input) is some(clash) { return clash }
  if overfills(player, mode, job, input) { "The pins wouldn't all fit" } else { none }
}

// The same, for an input that doesn't suit the job, or one other pin that rules it out.
fn pin_clash(player: Player, mode: Mode, job: Job, input: InputId) -> Text? {
  action = try mode.action(job)
  if fit_of(player, mode, job, input) == :unfit {
    return "Needs {what_it_needs(action, player.inputs.get(input))}"
  }

  for other_job, pinned in mode.pins {
    if other_job == job { continue }
    other = mode.action(other_job) else continue
    is_partner = mode.needs_together(job, other_job)
    can_share = player.layer_limit > 1
      and not (is_partner or action.is_on_every_layer or other.is_on_every_layer)
    if pinned == input and not can_share { return "{other.name} is pinned here" }
    if not can_share and hold_clash(player, mode, (job, input), (other_job, pinned)) is some(hold) {
      return "Holding {hold}"
    }

    if is_partner and not player.can_combine(input, pinned) {
      return "Doesn't combine with {player.input_name(pinned)}, where {other.name} is pinned"
    }
  }

  none
}

// Pins that get along in pairs may still need more layers than he allows, or leave no switch for
// Pause or Next layer.
fn overfills(player: Player, mode: Mode, job: Job, input: InputId) -> Bool {
  var with_it = copy mode, without_it = copy mode
  with_it.pins[job] = input
  without_it.unpin(job)
  lost = lost_pin_count(player, with_it)
  lost > 0 and lost > lost_pin_count(player, without_it)
}

// This is asked for every input, so it saves time by planning the pinned actions alone.
fn lost_pin_count(player: Player, mode: Mode) -> Int {
  actions = mode.actions.filter((id, _) => mode.pins.has(:action(id)))
  propose(player, Mode { ..mode.noting([], []), actions }).unplaced().size
}

// The actions needed with this job that no input could do if the job were on `input`.
pub fn stranded_by(player: Player, mode: Mode, job: Job, input: InputId) -> List<Job> {
  combinable = player.inputs.keys().filter(other => player.can_combine(input, other))
  partners = mode.jobs().filter(other => mode.needs_together(job, other))
  partners.filter(partner => not combinable.any(other => may_use(player, mode, partner, other)))
}

// Tells what a change did to the pairings, in sentences. `except` is a job that he moved himself.
// Actions and inputs go by their names, since in a backup an id may belong to another.
pub fn side_effects(before: Layout, after: Layout, except: Job? = none) -> List<Text> {
  var sentences = List<Text>()
  for was in before.pairings {
    name = before.mode.name_of(was.job)
    job = namesake(was.job, before.mode, after.mode) else continue
    now = after.pairing_of(job) else {
      if job != :next_layer { sentences.push("{name} is now unplaced.") }
      continue
    }

    stays = after.player.input_name(now.input) == before.player.input_name(was.input)
    is_on_another_layer = now.layers.min() != was.layers.min()
    if was.job != except and place_of(now, after, not stays, is_on_another_layer) is some(place) {
      sentences.push("{name} moved to {place}.")
    }

    // A long press can make a toggle of an action that stays where it is.
    is_a_hold = after.mode.action(job)?.gesture == :hold
    if stays and is_a_hold and after.is_toggle(job) != before.is_toggle(was.job) {
      sentences.push("{name} is now {if after.is_toggle(job) { "a toggle" } else { "held" }}.")
    }
  }

  sentences + swapped_actions(before, after)
}

// Tells of each action that only one of the two has.
fn swapped_actions(before: Layout, after: Layout) -> List<Text> {
  gone = before.mode.jobs().filter(job => namesake(job, before.mode, after.mode) is none)
  var sentences = gone.map(job => "{before.mode.name_of(job)} is gone.")
  for job in after.mode.jobs().filter(job => namesake(job, after.mode, before.mode) is none) {
    input = after.pairing_of(job).map(it => "on {after.player.input_name(it.input)}")
    sentences.push("{after.mode.name_of(job)} is {input else "now unplaced"}.")
  }

  sentences
}

fn namesake(job: Job, own: Mode, other: Mode) -> Job? {
  ([job] + other.jobs()).first_where(it => other.action(it)?.name == own.name_of(job))
}

// A job's new input, the new layer that he first finds it on, or both.
fn place_of(now: Pairing, after: Layout, has_new_input: Bool, has_new_layer: Bool) -> Text? {
  (input, layer) = (after.player.input_name(now.input), layer_name(try now.layers.min()))
  match (has_new_input, has_new_layer) {
    (true, true) => "{input} ({layer})"
    (true, false) => input
    (false, true) => layer
    (false, false) => none
  }
}
