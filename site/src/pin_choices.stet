// Which inputs he's offered for a pin, and what he's warned of.
import ./fit { fit_of, may_use }
import ./game { Job, Mode }
import ./planner { propose }
import ./player { InputId, Player }
import ./wording { hold_clash, what_it_needs }

// Says why a job can't be pinned to an input, or gives none if it can. Only other pins can be in
// the way, since everything else can move.
pub fn pin_obstacle(player: Player, mode: Mode, job: Job, input: InputId) -> Text? {
  if pin_clash(player, mode, job, input) is some(clash) { return clash }
  if overfills(player, mode, job, input) { "The pins wouldn't all fit" } else { none }
}

// The same, for an input that doesn't suit the job, or one other pin that rules it out.
pub fn pin_clash(player: Player, mode: Mode, job: Job, input: InputId) -> Text? {
  action = try mode.action(job)
  if fit_of(player, mode, job, input) == :unfit {
    return "Needs {what_it_needs(action, player.inputs.get(input))}"
  }

  for other_job, pinned in mode.pins {
    if other_job == job { continue }
    other = mode.action(other_job) else continue
    is_partner = mode.needs_together(job, other_job)
    can_share = player.layer_limit > 1
      and not (is_partner or action.is_on_every_layer or other.is_on_every_layer)
    if pinned == input and not can_share { return "{other.name} is pinned here" }
    if not can_share and hold_clash(player, mode, (job, input), (other_job, pinned)) is some(hold) {
      return "Holding {hold}"
    }

    if is_partner and not player.can_combine(input, pinned) {
      return "Doesn't combine with {player.input_name(pinned)}, where {other.name} is pinned"
    }
  }

  none
}

// Pins that get along in pairs may still need more layers than he allows, or leave no switch for
// Pause or Next layer.
fn overfills(player: Player, mode: Mode, job: Job, input: InputId) -> Bool {
  var with_it = copy mode, without_it = copy mode
  with_it.pins[job] = input
  without_it.unpin(job)
  lost = lost_pin_count(player, with_it)
  lost > 0 and lost > lost_pin_count(player, without_it)
}

// This is asked for every input, so it saves time by planning the pinned actions alone.
fn lost_pin_count(player: Player, mode: Mode) -> Int {
  actions = mode.actions.filter((id, _) => mode.pins.has(:action(id)))
  propose(player, Mode { ..mode.with_all_pins_ordinary(), actions }).unplaced().size
}

// The actions needed with this job that no input could do if the job were on `input`.
pub fn stranded_by(player: Player, mode: Mode, job: Job, input: InputId) -> List<Job> {
  combinable = player.inputs.keys().filter(other => player.can_combine(input, other))
  partners = mode.jobs().filter(other => mode.needs_together(job, other))
  partners.filter(partner => not combinable.any(other => may_use(player, mode, partner, other)))
}
