// Step 4 uses no more layers than it takes to place the most.
part of planner

// A search will spend a layer to save a little effort, so its answer has to beat the lower limits'.
fn save_layers(player: Player, mode: Mode, earlier: [NamedPairing]) -> Layout {
  claim identical(result.player, player) and identical(result.mode, mode)
  claim wastes_no_input(result)

  if adopted_layout(player, mode) is some(layout) { return layout }
  if player.layer_limit == 1 {
    return assign_inputs(player, mode, needs_of(player, mode, earlier))
  }

  stricter = Player { ..player, layer_limit: player.layer_limit - 1 }

  // Searches are slow, so the likelier winner goes first, and the other is skipped if it can't win.
  surplus = crowded_out(stricter, mode)
  if surplus.is_empty() {
    lower = save_layers(stricter, mode, earlier).under_limit(player.layer_limit)
    if lower.unplaced().is_empty() { return lower }
    better_of(lower, assign_inputs(player, mode, needs_of(player, mode, earlier)))
  } else {
    higher = assign_inputs(player, mode, needs_of(player, mode, earlier))
    if is_sure_to_win(higher, surplus) { return higher }
    better_of(save_layers(stricter, mode, earlier).under_limit(player.layer_limit), higher)
  }
}

// New habits can lead a search somewhere else, so a layout that he has adopted takes its place.
fn adopted_layout(player: Player, mode: Mode) -> Layout? {
  claim if result is some(layout) {
    identical(layout.player, player) and identical(layout.mode, mode) and wastes_no_input(layout)
  }

  adoption = try mode.adoption
  if not adoption.is_for(player, mode) { return none }
  var layout = try Layout.restored(player, mode, adoption.layer_count, adoption.pairings)

  // There are none to use, unless a backup was edited by hand.
  layout.use_spare_inputs()
  layout
}

// Whether `better_of` would choose this over any layout that leaves out as much as `surplus`.
fn is_sure_to_win(layout: Layout, surplus: [Int]) -> Bool {
  claim if result { leaves_out_less(layout, surplus) }

  own = rank(layout)
  own.pins_left_out == 0
    and own.steering_left_out == 0
    and own.left_out < surplus.size
    and own.loss <= surplus.sum()
}

spec fn leaves_out_less(layout: Layout, surplus: [Int]) -> Bool {
  pins_left_out(layout) == 0 and steering_left_out(layout) == 0 and left_out(layout) < surplus.size
}

// Chooses between the layouts under a lower and a higher limit. Habits and effort have no say.
fn better_of(take lower: Layout, take higher: Layout) -> Layout {
  claim is_no_worse(result, old lower)

  if loss_of(higher) <= loss_of(lower) and rank(higher) < rank(lower) { higher } else { lower }
}
