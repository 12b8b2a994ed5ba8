part of adopting

// `usual` has his new habits, which may have moved what's `elsewhere` to `now_elsewhere`.
proof fn holds_the_layout(
  player: Player,
  mode: Mode,
  elsewhere: Elsewhere,
  usual: Player,
  now_elsewhere: Elsewhere,
) {
  require identical(usual, Player { ..player, habits: usual.habits })
  claim if propose(player, mode, elsewhere: elsewhere) returns before
      and held_mode(before, usual) returns held
      and propose(usual, held, elsewhere: now_elsewhere) returns after {
    after.pairings == before.pairings
      and after.layer_count == before.layer_count
      and identical(after.mode.actions, before.mode.actions)
      and identical(after.mode.pins, before.mode.pins)
  }

  if propose(player, mode, elsewhere: elsewhere) returns before
      and held_mode(before, usual) returns held
      and propose(usual, held, elsewhere: now_elsewhere) returns after {
    prove identical(held.without_stale_pins(usual), held)
    if before.layer_count > 0 {
      proposes_what_was_adopted(usual, held, now_elsewhere, before)
    } else {
      // He has no switch, so nothing is placed either time.
      prove every _, input in player.inputs { input.source == :joystick }
      has_no_layer_without_a_switch(after)
      places_nothing(before)
      places_nothing(after)
    }
  }
}
