// What pinning a job does to its mode.
import ./fit { may_use }
import ./game { Job, Mode }
import ./layout { Layout }
import ./planner { propose, same_search_same_layout }
import ./player { Habit, InputId, Player }

part proofs/pinning

// The mode that he gets by pinning a job while `shown` is its layout. It starts from the layout's
// own copy of the mode, since that says which pins the search was told of.
pub fn with_pin(shown: Layout, job: Job, input: InputId) -> Mode {
  var mode = shown.mode
  if mode.pins.get(job) == input { return mode }
  if shown.pairing_of(job)?.input == input {
    mode.pinned_in_place.push(job)
  } else {
    mode.unpin(job)
  }

  mode.pins[job] = input
  mode
}

// Pinning a job where it is changes only the pin, whatever other pins the mode has.
pub proof fn pin_in_place_moves_nothing(
  player: Player,
  mode: Mode,
  elsewhere: [Habit],
  job: Job,
  input: InputId,
) {
  claim if propose(player, mode, elsewhere: elsewhere) returns before
      and before.pairing_of(job)?.input == input
      and with_pin(before, job, input) returns pinned
      and propose(player, pinned, elsewhere: elsewhere) returns after {
    after.mode.pins.get(job) == input
      and after.pairings == before.pairings
      and after.layer_count == before.layer_count
  }

  if propose(player, mode, elsewhere: elsewhere) returns before
      and before.pairing_of(job)?.input == input
      and with_pin(before, job, input) returns pinned
      and propose(player, pinned, elsewhere: elsewhere) returns _ {
    hides_the_new_pin(before, job, input)
    prove every it in before.pairings { may_use(before.player, pinned, it.job, it.input) }
    same_search_same_layout(player, mode, elsewhere, pinned)
  }
}
