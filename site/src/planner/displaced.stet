// Step 2 matters only once long presses have displaced a pin in place.
part of planner

// The mode to plan for, once a pin in place has been displaced. If only long presses displaced it,
// the layout with none ticked stays the one to beat, and a search that's told of the pins may not
// find that. So they stay hidden from that one search.
fn with_pins_displaced(player: Player, mode: Mode, earlier: EarlierModes) -> Mode {
  claim identical(result, mode.with_in_place_unticked(result.in_place_unticked))

  ordinary = mode.with_all_pins_ordinary()
  if not player.has_long_press() or mode.pins_a_long_press(player) { return ordinary }
  unticked =
    mind_displaced_pins(player.without_long_presses(), mode.without_pins_in_place(), earlier)
  kept = unticked.under_pins_of(mode) else return ordinary
  mode.with_in_place_unticked(kept.mode.in_place_unticked + mode.pinned_in_place)
}

// If the mode has no pins in place unticked, or can't keep them so, this is just step 3.
fn mind_displaced_pins(player: Player, mode: Mode, earlier: EarlierModes) -> Layout {
  require mode.pinned_in_place.is_empty()
  claim identical(result.player, player) and wastes_no_input(result)
  claim identical(result.mode, mode) or identical(result.mode, mode.with_all_pins_ordinary())

  around_displaced_pins(player, mode, earlier)
    else weigh_long_presses(player, mode.with_all_pins_ordinary(), earlier)
}

// It's none unless there are such pins, and the unticked layout keeps them without being told.
fn around_displaced_pins(player: Player, mode: Mode, earlier: EarlierModes) -> Layout? {
  proved require mode.pinned_in_place.is_empty()
  claim if result is some(layout) {
    identical(layout.player, player) and identical(layout.mode, mode) and wastes_no_input(layout)
  }

  if mode.in_place_unticked.is_empty() or mode.pins_a_long_press(player) { return none }
  if not player.has_long_press() { return unticked_around_pins(player, mode, earlier) }
  unticked = try unticked_around_pins(player.without_long_presses(), mode, earlier)
  baseline = with_spare_long_presses(unticked, player)
  best = best_with_long_presses(player, mode, earlier) else return baseline
  if earns(best, baseline, earlier) { best } else { baseline }
}

// The layout for a player with none ticked, if it keeps those pins without being told of them.
fn unticked_around_pins(player: Player, mode: Mode, earlier: EarlierModes) -> Layout? {
  proved require mode.pinned_in_place.is_empty()
  claim if result is some(layout) {
    identical(layout.player, player) and identical(layout.mode, mode) and wastes_no_input(layout)
  }

  hidden = mode.as_with_none_ticked()
  planned = save_layers(player, hidden.without_pins_in_place(), earlier.unticked)
  proof wastes_none_under_more_pins(planned, hidden)
  planned.under_pins_of(hidden).map(it => it.in_place_only_unticked())
}

// The best of the layouts that use a long press, under his limit and each lower one.
fn best_with_long_presses(player: Player, mode: Mode, earlier: EarlierModes) -> Layout? {
  proved require mode.pinned_in_place.is_empty()
  claim if result is some(layout) {
    identical(layout.player, player)
      and identical(layout.mode, mode)
      and wastes_no_input(layout)
      and layout.uses_long_press()
  }

  best = baseline_or_better(baseline_around_pins(player, mode, earlier), earlier)
  own: Layout? = if best.uses_long_press() { best } else { none }
  lower = lower_rival(
    player,
    mode,
    own,
    stricter => best_with_long_presses(stricter, mode, earlier),
  ) else return own
  if own is not none and is_worse(lower, best) { own } else { lower }
}

// A lower limit may displace the pins even with none ticked, and the search is then told of them.
fn baseline_around_pins(player: Player, mode: Mode, earlier: EarlierModes) -> Layout {
  proved require mode.pinned_in_place.is_empty()
  claim identical(result.player, player)
    and identical(result.mode, mode)
    and wastes_no_input(result)

  unticked_player = player.without_long_presses()
  unticked = unticked_around_pins(unticked_player, mode, earlier)
    else save_layers(unticked_player, mode, earlier.unticked)
  with_spare_long_presses(unticked, player)
}
