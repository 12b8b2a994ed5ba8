part of adopting

// `usual` has his new habits, which may have moved the `earlier` modes to `now_earlier`.
proof fn holds_the_layout(
  player: Player,
  mode: Mode,
  earlier: EarlierModes,
  usual: Player,
  now_earlier: EarlierModes,
) {
  require identical(usual, Player { ..player, habits: usual.habits })
  claim if propose(player, mode, earlier: earlier) returns before
      and held_mode(before, usual) returns held
      and propose(usual, held, earlier: now_earlier) returns after {
    after.pairings == before.pairings
      and after.layer_count == before.layer_count
      and identical(after.mode.actions, before.mode.actions)
      and identical(after.mode.pins, before.mode.pins)
  }

  if propose(player, mode, earlier: earlier) returns before
      and held_mode(before, usual) returns held
      and propose(usual, held, earlier: now_earlier) returns after {
    prove identical(held.without_stale_pins(usual), held)
    if before.layer_count > 0 {
      proposes_what_was_adopted(usual, held, now_earlier, before)
    } else {
      // He has no switch, so nothing is placed either time.
      prove every _, input in player.inputs { input.source == :joystick }
      has_no_layer_without_a_switch(after)
      places_nothing(before)
      places_nothing(after)
    }
  }
}
