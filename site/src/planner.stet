// Proposes a layout for each mode of a game. `propose_all` takes the modes in order, and each goes
// down five steps. A step adds one concern, and asks the steps below it for the rest.
//
//   1. propose              Hides his pins in place from the search, so that they move nothing.
//   2. mind_displaced_pins  Hides those that long presses displaced, but only with none ticked.
//   3. weigh_long_presses   Uses long presses only if they beat the layout with none ticked.
//   4. save_layers          Gives the layout that he adopted, or else adds layers only for a gain.
//   5. assign_inputs        Runs the search, and has Layout check its answer.
//
// Steps 2 to 5 each have a file in planner/, and pin_standing.stet explains the kinds of pin.
import ./crowding { crowded_out, is_always_crowded_out }
import ./fit { may_use }
import ./game { Game, Job, Mode }
import ./layout {
  Layout, Pairing, has_pause_if_he_can, only_long_presses_are_spare, restores_a_layout,
  restores_without_long_presses, wastes_no_input,
}
import ./needs {
  NamedPairing, Need, followed_press, habit_for, importance_of, is_main_steering, needs_of,
}
import ./player { InputId, LayerLimit, Player }
import ./search { Answer, search }

part planner/displaced
part planner/inputs
part planner/layers
part planner/long_presses
part planner/lower_limits
part planner/rank
part proofs/displaced
part proofs/long_presses
part proofs/planner

// Where each action is in the game's earlier modes, and where it would be with no long press
// ticked. A mode that uses none follows the second, so that it's laid out just as it would be then.
pub data EarlierModes { shown: List<NamedPairing> = [], unticked: List<NamedPairing> = [] }

pub data Proposal { layout: Layout, unticked: List<NamedPairing> }

pub fn propose_all(player: Player, game: Game) -> List<Layout> {
  claim result.size == game.modes.size
  claim every at, layout in result { is_for(layout, player, game.modes[at]) }
  claim every layout in result { wastes_no_input(layout) }
  claim every layout in result { has_pause_if_he_has_a_switch(layout) }

  proposals_for(player, game).map(it => it.layout)
}

// An action tends to stay on the input that it had in an earlier mode.
pub fn proposals_for(player: Player, game: Game) -> List<Proposal> {
  claim result.size == game.modes.size
  claim every at, it in result { is_for(it.layout, player, game.modes[at]) }
  claim every at, mode in game.modes { is_proposed(result, at, player, mode) }
  claim every it in result { wastes_no_input(it.layout) }
  claim every it in result { has_pause_if_he_has_a_switch(it.layout) }

  var proposals = List<Proposal>()
  for done, mode in game.modes {
    invariant proposals.size == done
    invariant every at in 0..done { is_proposed(proposals, at, player, game.modes[at]) }

    proposals.push(proposal_for(player, mode, earlier_modes(proposals)))
  }

  proposals
}

pub fn proposal_for(player: Player, mode: Mode, earlier: EarlierModes) -> Proposal {
  layout = propose(player, mode, earlier: earlier)
  unticked = unticked_pairings(layout, earlier)
  Proposal { layout, unticked }
}

pub fn earlier_modes(proposals: [Proposal]) -> EarlierModes {
  EarlierModes {
    shown: proposals.flat_map(it => named_pairings(it.layout)),
    unticked: proposals.flat_map(it => it.unticked),
  }
}

// Where each action is in a layout, by name.
pub fn named_pairings(layout: Layout) -> List<NamedPairing> {
  layout.pairings.map(it => NamedPairing { name: layout.mode.name_of(it.job), input: it.input })
}

// Whether the proposal at a position is the one for a mode after those before it.
pub spec fn is_proposed(proposals: [Proposal], at: Int, player: Player, mode: Mode) -> Bool {
  require 0 <= at < proposals.size

  earlier_modes(proposals[..at]) returns _
    and proposal_for(player, mode, earlier_modes(proposals[..at])) returns _
    and identical(proposals[at], proposal_for(player, mode, earlier_modes(proposals[..at])))
}

// Step 1 tries the mode without its pins in place, and keeps that layout if it keeps them anyway.
// Otherwise they're displaced, and it tries again with the search told of them.
pub fn propose(player: Player, mode: Mode, earlier: EarlierModes = EarlierModes {}) -> Layout {
  claim is_for(result, player, mode)
  claim wastes_no_input(result)
  claim has_pause_if_he_has_a_switch(result)
  claim result.mode.stale_pins(player).is_empty()
  claim every job in result.mode.pinned_in_place { result.pairing_of(job) is not none }

  wanted = mode.without_stale_pins(player)
  first = mind_displaced_pins(player, wanted.without_pins_in_place(), earlier)
  proof wastes_none_under_more_pins(first, wanted)
  layout = first.under_pins_of(wanted)
    else mind_displaced_pins(player, with_pins_displaced(player, wanted, earlier), earlier)
  proof only_a_stale_pin_costs_pause(layout)
  layout
}

pub spec fn has_pause_if_he_has_a_switch(layout: Layout) -> Bool {
  every _, input in layout.player.inputs {
    input.source == :joystick or (layout.layer_count > 0 and layout.pairing_of(:pause) is not none)
  }
}

// A higher limit gives more layers only if they place more actions, more pins or more steering.
// This leaves out the case where just one of the two limits would displace a pin in place, with
// long presses or without, and a layout that he adopted under a limit above the lower one.
pub proof fn adds_a_layer_only_for_more(
  player: Player,
  mode: Mode,
  earlier: EarlierModes,
  layer_limit: LayerLimit,
) {
  require layer_limit < player.layer_limit

  claim if propose(player, mode, earlier: earlier) returns higher
      and propose(Player { ..player, layer_limit }, mode, earlier: earlier) returns lower
      and higher.mode.pinned_in_place == lower.mode.pinned_in_place
      and higher.mode.in_place_unticked == lower.mode.in_place_unticked
      and higher.mode.without_pins_in_place() returns told
      and not has_adopted_above(player, told, layer_limit) {
    higher.layer_count <= lower.layer_count
      or left_out(higher) < left_out(lower)
      or pins_left_out(higher) < pins_left_out(lower)
      or steering_left_out(higher) < steering_left_out(lower)
  }

  follows_from_its_own_mode(player, mode, earlier)
  follows_from_its_own_mode(Player { ..player, layer_limit }, mode, earlier)
  if propose(player, mode, earlier: earlier) returns higher
      and higher.mode.without_pins_in_place() returns told
      and not has_adopted_above(player, told, layer_limit) {
    minding_beats_each_lower_limit(player, told, earlier, layer_limit)
  }
}

// He may have adopted it before he ticked any long press.
spec fn has_adopted_above(player: Player, told: Mode, lower_limit: LayerLimit) -> Bool {
  unticked = told.as_with_none_ticked().without_pins_in_place()
  is_adopted_above(player.without_long_presses(), unticked, lower_limit)
    or (told.in_place_unticked.is_empty() and is_adopted_above(player, told, lower_limit))
}

spec fn is_adopted_above(player: Player, mode: Mode, lower_limit: LayerLimit) -> Bool {
  mode.adoption is some(adoption)
    and lower_limit < adoption.player.layer_limit <= player.layer_limit
    and adoption.is_for(Player { ..player, layer_limit: adoption.player.layer_limit }, mode)
}

// Layout's claims speak of its own copies of the player and the mode. This says that those are what
// he entered, with every pin that isn't stale, whether or not the search was told of it.
pub spec fn is_for(layout: Layout, player: Player, mode: Mode) -> Bool {
  wanted = mode.without_stale_pins(player)
  identical(layout.player, player) and identical(layout.mode, Mode {
    ..wanted,
    pinned_in_place: layout.mode.pinned_in_place,
    in_place_unticked: layout.mode.in_place_unticked,
  })
}
