// Whether one input can do one job, leaving aside all the others.
import ./game { Gesture, Job, Mode }
import ./player { InputId, Player }

pub type Fit = direct | toggle | unfit

table gesture_fit(gesture: Gesture, is_joystick: Bool, can_hold: Bool, may_toggle: Bool) -> Fit {
  :steer | true  | _     | _    => :direct
  :tap   | false | _     | _    => :direct
  :hold  | false | true  | _    => :direct
  :hold  | false | false | true => :toggle
  _      | _     | _     | _    => :unfit
}

pub fn fit_of(player: Player, mode: Mode, job: Job, id: InputId) -> Fit {
  claim if result != :unfit {
    mode.action(job) is some(wanted)
      and player.inputs.get(id) is some(offered)
      and (wanted.gesture == :steer) == (offered.source == :joystick)
      // He's never asked to hold an input that he can't, nor given a toggle that isn't allowed.
      and (result == :toggle) == (wanted.gesture == :hold and not offered.can_hold)
      and (result != :toggle or wanted.may_toggle)
  }

  action = mode.action(job) else return :unfit
  input = player.inputs.get(id) else return :unfit
  gesture_fit(action.gesture, input.is_joystick(), input.can_hold, action.may_toggle)
}

// Whether the input fits, and the job isn't pinned to another.
pub fn may_use(player: Player, mode: Mode, job: Job, input: InputId) -> Bool {
  claim if result { fit_of(player, mode, job, input) != :unfit }
  claim result == suits(player, mode, job, input)

  fit_of(player, mode, job, input) != :unfit and (mode.pins.get(job) else input) == input
}

// The same in the brief's words, so that an input that suits a job is never passed over.
pub spec fn suits(player: Player, mode: Mode, job: Job, input: InputId) -> Bool {
  wanted = mode.action(job) else return false
  offered = player.inputs.get(input) else return false
  if mode.pins.get(job) is some(pin) and pin != input { return false }
  match wanted.gesture {
    :steer => offered.source == :joystick
    :tap => offered.source != :joystick
    :hold => offered.source != :joystick and (offered.can_hold or wanted.may_toggle)
  }
}
