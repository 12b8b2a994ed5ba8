// Step 4 gives the layout that he adopted, or else adds a layer only if that finds room for more.
part of planner

fn save_layers(player: Player, mode: Mode, earlier: [NamedPairing]) -> Layout {
  claim identical(result.player, player) and identical(result.mode, mode)
  claim wastes_no_input(result)

  if adopted_layout(player, mode) is some(layout) { return layout }

  // Searches are slow, so the likelier winner goes first, and the other is skipped if it can't win.
  early: Layout? = if may_fit_a_lower_limit(player, mode) {
    none
  } else {
    assign_inputs(player, mode, needs_of(player, mode, earlier))
  }

  rival = lower_rival(player, mode, early, stricter => save_layers(stricter, mode, earlier))
  if rival is some(lower) and lower.unplaced().is_empty() { return lower }
  found = early else assign_inputs(player, mode, needs_of(player, mode, earlier))
  if rival is some(lower) { better_of(lower, found) } else { found }
}

fn may_fit_a_lower_limit(player: Player, mode: Mode) -> Bool {
  with_a_layer_less(player) is some(stricter) and crowded_out(stricter, mode).is_empty()
}

// New habits can lead a search somewhere else, so a layout that he has adopted takes its place.
fn adopted_layout(player: Player, mode: Mode) -> Layout? {
  claim if result is some(layout) {
    identical(layout.player, player) and identical(layout.mode, mode) and wastes_no_input(layout)
  }

  adoption = try mode.adoption
  if not adoption.is_for(player, mode) { return none }
  var layout = try Layout.restored(player, mode, adoption.layer_count, adoption.pairings)

  // There are none to use, unless a backup was edited by hand.
  layout.use_spare_inputs()
  layout
}

// Chooses between the layouts under a lower and a higher limit. Habits and effort have no say.
fn better_of(take lower: Layout, take higher: Layout) -> Layout {
  claim is_no_worse(result, old lower)

  if loss_of(higher) <= loss_of(lower) and rank(higher) < rank(lower) { higher } else { lower }
}
