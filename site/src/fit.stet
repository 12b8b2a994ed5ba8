// Whether one input can do one job, and whether two jobs can have a switch and its long press.
import ./game { Action, Gesture, Job, Mode }
import ./player { Input, InputId, Player }

pub type Fit = direct | toggle | unfit

table gesture_fit(gesture: Gesture, is_joystick: Bool, can_hold: Bool, may_toggle: Bool) -> Fit {
  :steer | true  | _     | _    => :direct
  :tap   | false | _     | _    => :direct
  :hold  | false | true  | _    => :direct
  :hold  | false | false | true => :toggle
  _      | _     | _     | _    => :unfit
}

pub fn fit_of(player: Player, mode: Mode, job: Job, id: InputId) -> Fit {
  claim if result != :unfit {
    mode.action(job) is some(wanted)
      and player.inputs.get(id) is some(offered)
      and (wanted.gesture == :steer) == (offered.source == :joystick)
      // He's never asked to hold an input that he can't, nor given a toggle that isn't allowed.
      and (result == :toggle) == (wanted.gesture == :hold and not offered.can_hold)
      and (result != :toggle or wanted.may_toggle)
      // A long press is never held, and never takes an action that's needed constantly.
      and (offered.long_press_of is none
        or ((wanted.gesture == :tap or result == :toggle) and wanted.frequency != :constantly))
  }

  action = mode.action(job) else return :unfit
  input = player.inputs.get(id) else return :unfit
  if is_too_late(action, input) { return :unfit }
  gesture_fit(action.gesture, input.is_joystick(), input.can_hold, action.may_toggle)
}

pub fn is_too_late(action: Action, input: Input) -> Bool {
  input.is_long_press() and action.frequency == :constantly
}

// Whether a job has to be held on `input`, which would set off `other`, since that's its long
// press.
pub fn sets_off(player: Player, mode: Mode, job: Job, input: InputId, other: InputId) -> Bool {
  player.inputs.get(other)?.long_press_of == input and must_be_held(mode, job)
}

pub fn must_be_held(mode: Mode, job: Job) -> Bool {
  mode.action(job) is some(action) and action.gesture == :hold and not action.may_toggle
}

// Whether the input fits, and the job isn't pinned to another.
pub fn may_use(player: Player, mode: Mode, job: Job, input: InputId) -> Bool {
  claim if result { fit_of(player, mode, job, input) != :unfit }
  claim result == suits(player, mode, job, input)

  fit_of(player, mode, job, input) != :unfit and (mode.pins.get(job) else input) == input
}

// The same in the brief's words, so that an input that suits a job is never passed over.
pub spec fn suits(player: Player, mode: Mode, job: Job, input: InputId) -> Bool {
  wanted = mode.action(job) else return false
  offered = player.inputs.get(input) else return false
  if mode.pins.get(job) is some(pin) and pin != input { return false }
  if offered.long_press_of is not none and wanted.frequency == :constantly { return false }
  match wanted.gesture {
    :steer => offered.source == :joystick
    :tap => offered.source != :joystick
    :hold => offered.source != :joystick and (offered.can_hold or wanted.may_toggle)
  }
}
