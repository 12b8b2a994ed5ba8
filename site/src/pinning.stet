// What pinning a job does to its mode.
import ./game { Job, Mode }
import ./layout { Layout }
import ./planner { propose }
import ./player { Habit, InputId, Player }

// The mode that he gets by pinning a job while `shown` is its layout.
pub fn with_pin(shown: Layout, job: Job, input: InputId) -> Mode {
  var mode = shown.mode
  mode.pins[job] = input
  mode
}

// Pinning a job where it is changes only the pin, whatever other pins the mode has.
pub proof fn pin_in_place_moves_nothing(
  player: Player,
  mode: Mode,
  elsewhere: [Habit],
  job: Job,
  input: InputId,
) {
  claim if propose(player, mode, elsewhere: elsewhere) returns before
      and before.pairing_of(job)?.input == input
      and with_pin(before, job, input) returns pinned
      and propose(player, pinned, elsewhere: elsewhere) returns after {
    after.mode.pins.get(job) == input
      and after.pairings == before.pairings
      and after.layer_count == before.layer_count
  }
}
