// Step 3 uses long presses only if they beat the layout that he'd get with none ticked.
//
// `unticked` is a player who has no long press, or a layout that's made for him. The `baseline` is
// that layout with his long presses back, and a spare one for whatever it leaves out. So unlike an
// unticked layout, a baseline may use long presses.
part of planner

fn weigh_long_presses(player: Player, mode: Mode, earlier: EarlierModes) -> Layout {
  claim identical(result.player, player) and identical(result.mode, mode)
  claim wastes_no_input(result)
  claim if is_compared(player, mode) and not is_adopted_with_a_long_press(result, player, mode) {
    builds_on_unticked(result, player, mode, earlier)
  }

  if not player.has_long_press() { return save_layers(player, mode, earlier.unticked) }
  if mode.pins_a_long_press(player) { return save_layers(player, mode, earlier.shown) }
  if adopted_layout(player, mode) is some(layout) and layout.uses_long_press() { return layout }
  baseline = baseline_for(player, mode, earlier)
  if is_final(baseline, earlier) { return baseline }
  best = baseline_or_better(baseline, earlier)
  lower = lower_rival(player, mode, best, stricter => weigh_long_presses(stricter, mode, earlier))
    else return best
  or_lower(best, lower, baseline, earlier)
}

// With no long press pinned, a mode leaves out no more pins, or else steering, or else actions than
// with none ticked, or else has no more layers. If it uses no long press, it's just as it is then.
// This leaves out a pin in place that stays so only with long presses, since it must move nothing.
pub proof fn long_presses_only_help(player: Player, mode: Mode, earlier: EarlierModes) {
  require player.has_long_press() and not mode.pins_a_long_press(player)

  claim if propose(player, mode, earlier: earlier) returns ticked
      and player.without_long_presses() returns unticked_player
      and propose(unticked_player, mode, earlier: earlier) returns unticked
      and not is_adopted_with_a_long_press(ticked, player, ticked.mode.without_pins_in_place())
      and (ticked.mode.pinned_in_place.is_empty() or not unticked.mode.pinned_in_place.is_empty()) {
    builds_on(ticked, unticked)
  }

  if propose(player, mode, earlier: earlier) returns ticked
      and player.without_long_presses() returns unticked_player
      and propose(unticked_player, mode, earlier: earlier) returns unticked
      and not is_adopted_with_a_long_press(ticked, player, ticked.mode.without_pins_in_place())
      and (ticked.mode.pinned_in_place.is_empty() or not unticked.mode.pinned_in_place.is_empty()) {
    has_the_same_stale_pins(player, mode)

    // With long presses or without, the search was told of the pins in place, or it wasn't.
    is_one_of_two_choices(player, mode, earlier)
    is_one_of_two_choices(unticked_player, mode, earlier)
    builds_on_either_way(player, mode.without_stale_pins(player), earlier, ticked, unticked)
  }
}

spec fn is_adopted_with_a_long_press(layout: Layout, player: Player, mode: Mode) -> Bool {
  layout.uses_long_press() and mode.adoption?.is_for(player, mode) == true
}

spec fn builds_on(layout: Layout, unticked: Layout) -> Bool {
  is_no_worse(layout, unticked)
    and (layout.uses_long_press()
      or (layout.pairings == unticked.pairings and layout.layer_count == unticked.layer_count))
}

fn baseline_for(player: Player, mode: Mode, earlier: EarlierModes) -> Layout {
  claim identical(result.player, player) and identical(result.mode, mode)
  claim wastes_no_input(result)
  claim builds_on_unticked(result, player, mode, earlier)

  with_spare_long_presses(
    save_layers(player.without_long_presses(), mode, earlier.unticked),
    player,
  )
}

fn with_spare_long_presses(take unticked: Layout, player: Player) -> Layout {
  proved require identical(unticked.player, player.without_long_presses())
  proved require wastes_no_input(unticked)
  claim identical(result.player, player) and identical(result.mode, (old unticked).mode)
  claim wastes_no_input(result) and builds_on(result, old unticked)

  spec planned = unticked
  var layout = unticked.with_long_presses_of(player)
  spec ticked = layout
  layout.use_spare_inputs()
  proof only_long_presses_are_spare(planned, ticked, layout)
  proof more_placed_is_no_worse(layout, planned)
  layout
}

// Searches with his long presses, and keeps the baseline unless they earn their place.
fn baseline_or_better(baseline: Layout, earlier: EarlierModes) -> Layout {
  claim identical(result.player, baseline.player) and identical(result.mode, baseline.mode)
  claim identical(result, baseline)
    or (result.uses_long_press() and is_no_worse(result, baseline) and wastes_no_input(result))

  (player, mode) = (baseline.player, baseline.mode)
  needs = needs_of(player, mode, earlier.shown)
  found = assign_inputs(player, mode, needs)
  if loss_of(found) <= loss_of(baseline) and earns(found, baseline, earlier) { return found }
  if followed_press(player, mode, earlier.shown) is none { return baseline }

  // Other jobs may have taken long presses that gain nothing, so Pause tries to follow alone.
  alone = assign_inputs(player, mode, with_long_presses_only_for_pause(needs, player))
  if loss_of(alone) <= loss_of(baseline) and earns(alone, baseline, earlier) { return alone }
  baseline
}

fn with_long_presses_only_for_pause(take needs: List<Need>, player: Player) -> List<Need> {
  for edit need in needs {
    if need.job != :pause {
      need.choices.retain(it => not player.is_long_press(it.input))
    }
  }

  needs
}

// `lower` is what this step gives under a lower limit.
fn or_lower(
  take best: Layout,
  take lower: Layout,
  baseline: Layout,
  earlier: EarlierModes,
) -> Layout {
  claim identical(result, old best)
    or (identical(result, old lower) and result.uses_long_press() and is_no_worse(result, baseline))
  claim if (old lower).uses_long_press() and is_no_worse(old best, baseline) {
    is_no_worse(result, old lower)
  }

  if earns(lower, baseline, earlier) and rank(lower) <= rank(best) { lower } else { best }
}

// Whether he has adopted it, or there's nothing that a long press could add.
fn is_final(baseline: Layout, earlier: EarlierModes) -> Bool {
  claim if result and baseline.mode.adoption?.is_for(baseline.player, baseline.mode) != true {
    left_out(baseline) == 0 and baseline.layer_count == 1
  }

  if baseline.mode.adoption?.is_for(baseline.player, baseline.mode) == true { return true }
  baseline.layer_count == 1
    and baseline.unplaced().is_empty()
    and not baseline.uses_long_press()
    and baseline.pairings.all(it => long_habit(baseline, it.job) is none)
    and followed_press(baseline.player, baseline.mode, earlier.shown) is none
}

// Whether a layout's long presses earn their place. A tie is enough if it keeps a habit of one, or
// Pause follows an earlier mode, or the baseline needs long presses too.
fn earns(layout: Layout, baseline: Layout, earlier: EarlierModes) -> Bool {
  claim if result { layout.uses_long_press() and is_no_worse(layout, baseline) }
  claim if not result and layout.uses_long_press() { is_no_worse(baseline, layout) }

  if not layout.uses_long_press() { return false }
  if rank(layout) != rank(baseline) { return rank(layout) < rank(baseline) }
  baseline.uses_long_press()
    or layout.pairings.any(it => long_habit(layout, it.job) == it.input)
    or only_pause_follows(layout, earlier)
}

fn only_pause_follows(layout: Layout, earlier: EarlierModes) -> Bool {
  followed = followed_press(layout.player, layout.mode, earlier.shown) else return false
  layout.pairings.all(it => if it.job == :pause {
    it.input == followed
  } else {
    not layout.player.is_long_press(it.input)
  })
}

fn long_habit(layout: Layout, job: Job) -> InputId? {
  habit = try habit_for(layout.player, try layout.mode.action(job))
  if layout.player.is_long_press(habit) { habit } else { none }
}

// Where each action of a proposed layout would be with none ticked. Pins in place stay hidden, so
// that making one moves nothing in a later mode.
fn unticked_pairings(layout: Layout, earlier: EarlierModes) -> List<NamedPairing> {
  (player, told) = (layout.player, layout.mode.without_pins_in_place())
  if not layout.uses_long_press() and not told.pins_a_long_press(player) {
    return named_pairings(layout)
  }

  mode = Mode { ..told, pins: told.pins.filter((_, input) => not player.is_long_press(input)) }
  named_pairings(mind_displaced_pins(player.without_long_presses(), mode, earlier))
}
