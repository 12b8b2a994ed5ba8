// The sentences that tell him what else a change did.
import ./game { Job, Mode }
import ./layout { Layout, Pairing }
import ./names { free_names }
import ./player { Input }
import ./wording { layer_name, listed }
import ./workspace { Workspace }

// Tells what a change did to the pairings, in sentences. `except` is a job that he moved himself.
// Actions and inputs go by their names, since in a backup an id may belong to another.
pub fn side_effects(before: Layout, after: Layout, except: Job? = none) -> List<Text> {
  var sentences = List<Text>()
  for was in before.pairings {
    name = before.mode.name_of(was.job)
    job = namesake(was.job, before.mode, after.mode) else continue
    now = after.pairing_of(job) else {
      if job != :next_layer { sentences.push("{name} is now unplaced.") }
      continue
    }

    stays = after.player.input_name(now.input) == before.player.input_name(was.input)
    is_on_another_layer = now.layers.min() != was.layers.min()
    if was.job != except and place_of(now, after, not stays, is_on_another_layer) is some(place) {
      sentences.push("{name} moved to {place}.")
    }

    // A long press can make a toggle of an action that stays where it is.
    is_a_hold = after.mode.action(job)?.gesture == :hold
    if stays and is_a_hold and after.is_toggle(job) != before.is_toggle(was.job) {
      sentences.push("{name} is now {if after.is_toggle(job) { "a toggle" } else { "held" }}.")
    }
  }

  sentences + swapped_actions(before, after)
}

// Tells of each action that only one of the two has.
fn swapped_actions(before: Layout, after: Layout) -> List<Text> {
  gone = before.mode.jobs().filter(job => namesake(job, before.mode, after.mode) is none)
  var sentences = gone.map(job => "{before.mode.name_of(job)} is gone.")
  for job in after.mode.jobs().filter(job => namesake(job, after.mode, before.mode) is none) {
    input = after.pairing_of(job).map(it => "on {after.player.input_name(it.input)}")
    sentences.push("{after.mode.name_of(job)} is {input else "now unplaced"}.")
  }

  sentences
}

fn namesake(job: Job, own: Mode, other: Mode) -> Job? {
  ([job] + other.jobs()).first_where(it => other.action(it)?.name == own.name_of(job))
}

// A job's new input, the new layer that he first finds it on, or both.
fn place_of(now: Pairing, after: Layout, has_new_input: Bool, has_new_layer: Bool) -> Text? {
  (input, layer) = (after.player.input_name(now.input), layer_name(try now.layers.min()))
  match (has_new_input, has_new_layer) {
    (true, true) => "{input} ({layer})"
    (true, false) => input
    (false, true) => layer
    (false, false) => none
  }
}

// Tells what came off each long press that he had `before`, and has no longer.
pub fn lost_long_presses(before: Workspace, after: Workspace) -> List<Text> {
  lost =
    before.player.inputs.filter((id, it) => it.is_long_press() and not after.player.inputs.has(id))
  modes = before.games.flat_map(game => game.modes)
  lost.map((id, input) => {
    pins = modes.flat_map(mode => {
      mode.pins.filter((_, pin) => pin == id).map((job, _) => mode.name_of(job))
    })

    habits = before.player.habits.filter(it => it.input == id).map(it => it.name)
    "{input.name} is gone.{came_off("pin", free_names(pins, []))}{came_off("habit", habits)}"
  })
}

fn came_off(noun: Str, names: [Text]) -> Text {
  if names.is_empty() { return "" }
  " The {noun}{if names.size > 1 { "s" } else { "" }} for {listed(names)} came off."
}

// Tells that a pin of Pause or Next layer came off an input.
pub fn lost_pin(job_name: Str, joystick: Input) -> Text {
  "{job_name}'s pin came off {joystick.name}, which is now a joystick."
}
