part of planner

// Both layouts are for the same pins, so with none ticked both limits keep those in place, or
// neither does.
proof fn minding_beats_each_lower_limit(
  player: Player,
  mode: Mode,
  earlier: EarlierModes,
  layer_limit: LayerLimit,
) {
  require layer_limit < player.layer_limit and not has_adopted_above(player, mode, layer_limit)
  require mode.pinned_in_place.is_empty()
  claim if mind_displaced_pins(player, mode, earlier) returns higher
      and mind_displaced_pins(Player { ..player, layer_limit }, mode, earlier) returns lower
      and identical(higher.mode, mode)
      and identical(lower.mode, mode) {
    is_no_worse(higher, lower)
  }

  spec strict = Player { ..player, layer_limit }
  if mind_displaced_pins(player, mode, earlier) returns higher
      and mind_displaced_pins(strict, mode, earlier) returns lower
      and identical(higher.mode, mode)
      and identical(lower.mode, mode) {
    if mode.in_place_unticked.is_empty() {
      hides_no_ordinary_pin(mode)
      prove identical(mode.with_all_pins_ordinary(), mode)
      weighing_beats_each_lower_limit(player, mode, earlier, layer_limit)
    } else if not player.has_long_press() {
      unticked_beats_each_lower_limit(player, mode, earlier, layer_limit)
    } else {
      unticks_at_any_limit(player, strict)
      unticked_beats_each_lower_limit(player.without_long_presses(), mode, earlier, layer_limit)
      long_presses_beat_each_lower_limit(player, mode, earlier, layer_limit)
      is_the_better_of_two(player, mode, earlier)
      is_the_better_of_two(strict, mode, earlier)
    }
  }
}

proof fn unticked_beats_each_lower_limit(
  player: Player,
  mode: Mode,
  earlier: EarlierModes,
  layer_limit: LayerLimit,
) {
  require layer_limit < player.layer_limit and mode.pinned_in_place.is_empty()
  require not is_adopted_above(
    player,
    mode.as_with_none_ticked().without_pins_in_place(),
    layer_limit,
  )
  claim if unticked_around_pins(player, mode, earlier) returns some(higher)
      and unticked_around_pins(Player { ..player, layer_limit }, mode, earlier) returns some(
        lower
      ) {
    is_no_worse(higher, lower)
  }

  if unticked_around_pins(player, mode, earlier) returns some(_)
      and unticked_around_pins(Player { ..player, layer_limit }, mode, earlier) returns some(_) {
    spec told = mode.as_with_none_ticked().without_pins_in_place()
    saving_beats_each_lower_limit(player, told, earlier.unticked, layer_limit)
    ranks_as_if_unpinned(player, mode, earlier)
    ranks_as_if_unpinned(Player { ..player, layer_limit }, mode, earlier)
  }
}

proof fn ranks_as_if_unpinned(player: Player, mode: Mode, earlier: EarlierModes) {
  require mode.pinned_in_place.is_empty()

  spec hidden = mode.as_with_none_ticked()
  claim if unticked_around_pins(player, mode, earlier) returns some(kept) {
    hidden.without_pins_in_place() returns _
      and save_layers(player, hidden.without_pins_in_place(), earlier.unticked) returns _
      and ranks_the_same(
        kept,
        save_layers(player, hidden.without_pins_in_place(), earlier.unticked),
      )
  }

  if unticked_around_pins(player, mode, earlier) returns some(_) {
    pins_in_place_keep_the_rank(
      save_layers(player, hidden.without_pins_in_place(), earlier.unticked),
      hidden,
    )
  }
}

proof fn long_presses_beat_each_lower_limit(
  player: Player,
  mode: Mode,
  earlier: EarlierModes,
  layer_limit: LayerLimit,
) {
  require layer_limit < player.layer_limit and mode.pinned_in_place.is_empty()
  claim if best_with_long_presses(player, mode, earlier) returns found
      and best_with_long_presses(Player { ..player, layer_limit }, mode, earlier) returns some(
        lower
      ) {
    found is some(higher) and is_no_worse(higher, lower)
  }

  decreases player.layer_limit

  spec stricter = Player { ..player, layer_limit: player.layer_limit - 1 }
  if best_with_long_presses(player, mode, earlier) returns _
      and best_with_long_presses(Player { ..player, layer_limit }, mode, earlier) returns some(
        lower
      ) {
    if crowded_out(stricter, mode) returns surplus {
      is_always_crowded_out(stricter, lower)
      prove left_out(lower) >= surplus.size
    }

    if layer_limit < stricter.layer_limit {
      long_presses_beat_each_lower_limit(stricter, mode, earlier, layer_limit)
    }

    long_presses_beat_the_next_limit(player, mode, earlier, stricter)
  }
}

// Either it was compared with the best for a layer less, or it was sure to win.
proof fn long_presses_beat_the_next_limit(
  player: Player,
  mode: Mode,
  earlier: EarlierModes,
  stricter: Player,
) {
  require player.layer_limit > 1 and mode.pinned_in_place.is_empty()
  require identical(stricter, Player { ..player, layer_limit: player.layer_limit - 1 })
  claim if best_with_long_presses(player, mode, earlier) returns found {
    (best_with_long_presses(stricter, mode, earlier) returns _
        and if best_with_long_presses(stricter, mode, earlier) is some(next) {
          found is some(higher) and is_no_worse(higher, next)
        })
      or (crowded_out(stricter, mode) returns _
        and found is some(higher)
        and leaves_out_less(higher, crowded_out(stricter, mode)))
  }

  if best_with_long_presses(player, mode, earlier) returns found {
    spec baseline = baseline_around_pins(player, mode, earlier)
    spec best = baseline_or_better(baseline, earlier)
    if best.uses_long_press() and is_sure_to_win(best, crowded_out(stricter, mode)) {
      // The lower limit wasn't tried.
      prove identical(found, some(best))
    } else {
      prove best_with_long_presses(stricter, mode, earlier) returns _
      if best_with_long_presses(stricter, mode, earlier) is some(next) {
        spec lower = next.under_limit(player.layer_limit)
        prove found is not none
        prove identical(found, some(best)) or identical(found, some(lower))
        prove ranks_the_same(lower, next)
        prove found is some(higher) and is_no_worse(higher, lower)
      }
    }
  }
}

// It's as good as the unticked layout and as the best with long presses, and no better than both.
proof fn is_the_better_of_two(player: Player, mode: Mode, earlier: EarlierModes) {
  require player.has_long_press() and mode.pinned_in_place.is_empty()
  claim if around_displaced_pins(player, mode, earlier) returns some(layout) {
    player.without_long_presses() returns _
      and unticked_around_pins(player.without_long_presses(), mode, earlier) returns _
      and best_with_long_presses(player, mode, earlier) returns _
      and unticked_around_pins(player.without_long_presses(), mode, earlier) is some(unticked)
      and builds_on(layout, unticked)
      and match best_with_long_presses(player, mode, earlier) {
        some(best) =>
          is_no_worse(layout, best) and (is_no_worse(best, layout) or is_no_worse(unticked, layout))
        none => is_no_worse(unticked, layout)
      }
  }
}

proof fn minding_builds_on_unticked(player: Player, mode: Mode, earlier: EarlierModes) {
  require is_compared(player, mode) and mode.pinned_in_place.is_empty()
  claim if mind_displaced_pins(player, mode, earlier) returns ticked
      and player.without_long_presses() returns unticked_player
      and mind_displaced_pins(unticked_player, mode, earlier) returns unticked
      and not is_adopted_with_a_long_press(ticked, player, mode) {
    builds_on(ticked, unticked)
  }

  if mind_displaced_pins(player, mode, earlier) returns ticked
      and player.without_long_presses() returns unticked_player
      and mind_displaced_pins(unticked_player, mode, earlier) returns unticked
      and not is_adopted_with_a_long_press(ticked, player, mode) {
    prove not unticked_player.has_long_press() and not mode.pins_a_long_press(unticked_player)
    is_the_better_of_two(player, mode, earlier)
    if around_displaced_pins(player, mode, earlier) is none {
      prove around_displaced_pins(unticked_player, mode, earlier) is none
      prove identical(
        unticked,
        save_layers(unticked_player, mode.with_all_pins_ordinary(), earlier.unticked),
      )
    }
  }
}

proof fn hides_in_two_steps(mode: Mode, earlier: [Job], both: [Job]) {
  require every job: Job {
    both.has(job) == (earlier.has(job) or mode.pinned_in_place.has(job))
  }

  claim if mode.without_pins_in_place() returns told
      and told.with_in_place_unticked(earlier)
        .as_with_none_ticked()
        .without_pins_in_place() returns twice
      and mode.with_in_place_unticked(both)
        .as_with_none_ticked()
        .without_pins_in_place() returns once {
    identical(once, twice)
  }

  maps_go_by_entries()
  filters_in_two_steps(mode.pins.entry_list(), mode.pinned_in_place, earlier, both)
}

proof fn filters_in_two_steps(
  pins: [MapEntry<Job, InputId>],
  first: [Job],
  second: [Job],
  both: [Job],
) {
  require every job: Job { both.has(job) == (first.has(job) or second.has(job)) }
  claim identical(
    pins.filter(it => not first.has(it.key)).filter(it => not second.has(it.key)),
    pins.filter(it => not both.has(it.key)),
  )

  if not pins.is_empty() {
    filters_in_two_steps(pins[..pins.size - 1], first, second, both)
  }
}

// With none ticked, the mode from `with_pins_displaced` has the layout that it had before.
proof fn keeps_the_unticked_layout(
  unticked_player: Player,
  wanted: Mode,
  earlier: EarlierModes,
  planned: Layout,
  ordinary: Mode,
) {
  require not unticked_player.has_long_press() and wanted.without_pins_in_place() returns _
  require mind_displaced_pins(unticked_player, wanted.without_pins_in_place(), earlier) returns _
  require identical(
    planned,
    mind_displaced_pins(unticked_player, wanted.without_pins_in_place(), earlier),
  )
  require planned.under_pins_of(wanted) returns _ and planned.under_pins_of(wanted) is not none
  require identical(ordinary, wanted.with_in_place_unticked(ordinary.in_place_unticked))
  require ordinary.in_place_unticked == planned.mode.in_place_unticked + wanted.pinned_in_place
  claim if unticked_around_pins(unticked_player, ordinary, earlier) returns found {
    found is some(again)
      and identical(again.pairings, planned.pairings)
      and again.layer_count == planned.layer_count
  }

  if unticked_around_pins(unticked_player, ordinary, earlier) returns _ {
    spec displaced = planned.mode.in_place_unticked
    spec hidden = ordinary.as_with_none_ticked()
    prove hidden.without_pins_in_place() returns _
    is_made_without_them(unticked_player, wanted.without_pins_in_place(), earlier)
    hides_in_two_steps(wanted, displaced, ordinary.in_place_unticked)
    spec unpinned = hidden.without_pins_in_place()
    prove identical(unpinned, planned.mode.as_with_none_ticked().without_pins_in_place())
    spec found = save_layers(unticked_player, unpinned, earlier.unticked)
    prove identical(found.pairings, planned.pairings) and found.layer_count == planned.layer_count
    prove every job in hidden.pinned_in_place { found.pairing_of(job) is not none }
    prove every it in found.pairings { may_use(unticked_player, hidden, it.job, it.input) }
    prove found.under_pins_of(hidden) returns _
    prove identical(found.mode.with_pins_in_place_of(hidden), hidden)
    prove found.under_pins_of(hidden) is not none
  }
}

// With none ticked, a layout is made for its mode without the pins that are still in place.
proof fn is_made_without_them(unticked_player: Player, mode: Mode, earlier: EarlierModes) {
  require not unticked_player.has_long_press() and mode.pinned_in_place.is_empty()
  claim if mind_displaced_pins(unticked_player, mode, earlier) returns layout {
    is_made_from(layout, layout.mode.as_with_none_ticked(), earlier)
  }

  if mind_displaced_pins(unticked_player, mode, earlier) returns layout {
    prove around_displaced_pins(unticked_player, mode, earlier) returns _
    if around_displaced_pins(unticked_player, mode, earlier) is none {
      spec ordinary = mode.with_all_pins_ordinary()
      hides_no_ordinary_pin(ordinary)
      prove weigh_long_presses(unticked_player, ordinary, earlier) returns _
      prove identical(layout, weigh_long_presses(unticked_player, ordinary, earlier))
      prove identical(layout, save_layers(unticked_player, ordinary, earlier.unticked))
      prove is_made_from(layout, ordinary, earlier)
    } else {
      // The pins were kept, so they were hidden from the search.
      prove is_made_from(layout, mode.as_with_none_ticked(), earlier)
    }
  }
}

spec fn is_made_from(layout: Layout, hidden: Mode, earlier: EarlierModes) -> Bool {
  hidden.without_pins_in_place() returns _
    and save_layers(layout.player, hidden.without_pins_in_place(), earlier.unticked) returns _
    and identical(
      layout.pairings,
      save_layers(layout.player, hidden.without_pins_in_place(), earlier.unticked).pairings,
    )
    and layout.layer_count
      == save_layers(layout.player, hidden.without_pins_in_place(), earlier.unticked).layer_count
    and every job in hidden.pinned_in_place { layout.pairing_of(job) is not none }
}

proof fn displaces_only_a_pin_in_place(layout: Layout, wanted: Mode) {
  require wanted.without_pins_in_place() returns _
  require is_told(layout.mode, wanted)
  claim if layout.under_pins_of(wanted) returns none { not wanted.pinned_in_place.is_empty() }

  if wanted.pinned_in_place.is_empty() { hides_no_ordinary_pin(wanted) }
}
