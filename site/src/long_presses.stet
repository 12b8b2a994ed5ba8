part of planner

// Long presses have to earn their place, against the layout that he'd get with none ticked.
fn choose(player: Player, mode: Mode, elsewhere: Elsewhere) -> Layout {
  claim identical(result.player, player) and identical(result.mode, mode)
  claim wastes_no_input(result)

  if not player.has_long_press() { return plan(player, mode, elsewhere.unticked) }
  if mode.pins_a_long_press(player) { return plan(player, mode, elsewhere.shown) }
  if adopted_layout(player, mode) is some(layout) and layout.uses_long_press() { return layout }
  plain = plain_layout(player, mode, elsewhere)
  if is_final(plain) { return plain }
  found = searched(player, mode, elsewhere.shown)
  best = if loss_of(found) <= loss_of(plain) and earns(found, plain) { found } else { plain }
  if player.layer_limit == 1 { return best }

  // As in `plan`, it has to beat the lower limits too.
  stricter = Player { ..player, layer_limit: player.layer_limit - 1 }
  if is_sure_to_win(best, crowded_out(stricter, mode)) { return best }
  lower = choose(stricter, mode, elsewhere).under_limit(player.layer_limit)
  if earns(lower, plain) and rank(lower) <= rank(best) { lower } else { best }
}

// The layout with none ticked, and a spare long press for whatever that leaves out.
fn plain_layout(player: Player, mode: Mode, elsewhere: Elsewhere) -> Layout {
  claim identical(result.player, player) and identical(result.mode, mode)
  claim wastes_no_input(result)

  var layout =
    plan(player.without_long_presses(), mode, elsewhere.unticked).with_long_presses_of(player)
  layout.use_spare_inputs()
  layout
}

// Whether he has adopted it, or there's nothing that a long press could add.
fn is_final(plain: Layout) -> Bool {
  if plain.mode.adoption?.is_for(plain.player, plain.mode) == true { return true }
  plain.layer_count == 1
    and plain.unplaced().is_empty()
    and not plain.uses_long_press()
    and plain.pairings.all(it => long_habit(plain, it.job) is none)
}

// A tie is enough if it keeps a habit of a long press, or if `plain` needs long presses too.
fn earns(layout: Layout, plain: Layout) -> Bool {
  if not layout.uses_long_press() { return false }
  if rank(layout) != rank(plain) { return rank(layout) < rank(plain) }
  plain.uses_long_press() or layout.pairings.any(it => long_habit(layout, it.job) == it.input)
}

fn long_habit(layout: Layout, job: Job) -> InputId? {
  habit = try habit_for(layout.player, try layout.mode.action(job))
  if layout.player.is_long_press(habit) { habit } else { none }
}

// If only long presses would displace a pin in place, the layout with none ticked stays the one to
// beat. It's held as if he had adopted it, since a search that's told of the pins may not find it.
fn with_ordinary_pins(player: Player, mode: Mode, elsewhere: Elsewhere) -> Mode {
  claim identical(result, Mode { ..mode, pinned_in_place: [], adoption: result.adoption })

  ordinary = Mode { ..mode, pinned_in_place: [] }
  if not player.has_long_press() or mode.pins_a_long_press(player) { return ordinary }
  plain = plan(player.without_long_presses(), mode.without_pins_in_place(), elsewhere.unticked)
  kept = plain.under_pins_of(mode) else return ordinary
  Mode { ..ordinary, adoption: kept.adoption(kept.player, mode.pins) }
}

// Where each action of a proposed layout would be with none ticked. Pins in place stay hidden, so
// that making one moves nothing in a later mode.
fn unticked_habits(layout: Layout, elsewhere: Elsewhere) -> List<Habit> {
  (player, told) = (layout.player, layout.mode.without_pins_in_place())
  if not layout.uses_long_press() and not told.pins_a_long_press(player) {
    return habits_in(layout)
  }

  mode = Mode { ..told, pins: told.pins.filter((_, input) => not player.is_long_press(input)) }
  habits_in(plan(player.without_long_presses(), mode, elsewhere.unticked))
}
