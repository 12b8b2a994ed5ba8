// What pinning a job does to its mode.
import ./fit { may_use }
import ./game { Game, Job, Mode }
import ./layout { Layout }
import ./planner {
  EarlierModes, Proposal, earlier_modes, is_proposed, named_pairings, proposals_for, propose,
  propose_all, same_search_same_layout, tells_later_modes_the_same,
}
import ./player { InputId, Player }

part proofs/pinning

// The mode that he gets by pinning a job while `shown` is its layout. It starts from the layout's
// own copy of the mode, since that says which pins the search was told of.
pub fn with_pin(shown: Layout, job: Job, input: InputId) -> Mode {
  var mode = shown.mode
  if mode.pins.get(job) == input { return mode }
  is_in_place = shown.pairing_of(job)?.input == input
  if is_in_place { mode.pin_in_place(job, input) } else { mode.pin(job, input) }
  mode
}

// Pinning a job where it is changes only the pin, whatever other pins the mode has.
pub proof fn pin_in_place_moves_nothing(
  player: Player,
  mode: Mode,
  earlier: EarlierModes,
  job: Job,
  input: InputId,
) {
  claim if propose(player, mode, earlier: earlier) returns before
      and before.pairing_of(job)?.input == input
      and with_pin(before, job, input) returns pinned
      and propose(player, pinned, earlier: earlier) returns after {
    after.mode.pins.get(job) == input
      and after.pairings == before.pairings
      and after.layer_count == before.layer_count
      and identical(after.mode.without_pins_in_place(), before.mode.without_pins_in_place())
  }

  if propose(player, mode, earlier: earlier) returns before
      and before.pairing_of(job)?.input == input
      and with_pin(before, job, input) returns pinned
      and propose(player, pinned, earlier: earlier) returns after {
    hides_the_new_pin(before, job, input)
    prove every it in before.pairings { may_use(before.player, pinned, it.job, it.input) }
    prove pinned.stale_pins(player).is_empty()
    prove identical(pinned.without_stale_pins(player), pinned)
    prove pinned.pins.get(job) == input
    prove before.layer_count > 0
    prove every other in pinned.pinned_in_place { before.pairing_of(other) is not none }
    same_search_same_layout(player, mode, earlier, pinned)
    prove after.mode.pins.get(job) == input
    prove identical(after.pairings, before.pairings)
  }
}

// Nor does it change any of the game's other modes. `pinned` is the game with the new pin.
pub proof fn pin_in_place_leaves_every_mode(
  player: Player,
  game: Game,
  pinned: Game,
  at: Int,
  job: Job,
  input: InputId,
) {
  require 0 <= at < game.modes.size

  claim if propose_all(player, game) returns before
      and before[at].pairing_of(job)?.input == input
      and with_pin(before[at], job, input) returns mode
      and identical(pinned.modes, game.modes.with_item_at(at, mode))
      and propose_all(player, pinned) returns after {
    after[at].mode.pins.get(job) == input
      and every index, layout in before { plays_the_same(after[index], layout) }
  }

  if proposals_for(player, game) returns before
      and before[at].layout.pairing_of(job)?.input == input
      and with_pin(before[at].layout, job, input) returns mode
      and identical(pinned.modes, game.modes.with_item_at(at, mode))
      and proposals_for(player, pinned) returns after {
    modes_stay(player, game.modes, pinned.modes, before, after, at, job, input, before.size)
  }
}

spec fn plays_the_same(a: Layout, b: Layout) -> Bool {
  a.pairings == b.pairings
    and a.layer_count == b.layer_count
    and identical(a.mode.actions, b.mode.actions)
}
