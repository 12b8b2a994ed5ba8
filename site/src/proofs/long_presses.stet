part of planner

// Whether `weigh_long_presses` compares the mode with its layout with none ticked.
spec fn is_compared(player: Player, mode: Mode) -> Bool {
  player.has_long_press() and not mode.pins_a_long_press(player)
}

proof fn more_placed_is_no_worse(layout: Layout, earlier: Layout) {
  require identical(layout.mode.actions, earlier.mode.actions)
  require identical(layout.mode.pins, earlier.mode.pins)
  require layout.layer_count == earlier.layer_count or earlier.layer_count == 0
  require every it in earlier.pairings { layout.pairings.has(it) }
  claim if layout.unplaced() returns _ and earlier.unplaced() returns _ {
    is_no_worse(layout, earlier)
  }

  if layout.unplaced() returns _ and earlier.unplaced() returns _ {
    spec jobs = layout.mode.jobs()
    prove pins_left_out(layout) <= pins_left_out(earlier)
    prove steering_left_out(layout) <= steering_left_out(earlier)

    // Each leaves out some of the actions, and Pause if it has no layer.
    counts_what_is_left_out(layout)
    counts_what_is_left_out(earlier)
    prove jobs.count(job => layout.pairing_of(job) is none)
      <= jobs.count(job => earlier.pairing_of(job) is none)
  }
}

proof fn counts_what_is_left_out(layout: Layout) {
  claim if layout.unplaced() returns unplaced {
    unplaced.size
      == layout.mode.jobs().count(job => layout.pairing_of(job) is none)
        + (if layout.layer_count == 0 { 1 } else { 0 })
  }

  prove (layout.pairing_of(:pause) is none) == (layout.layer_count == 0)
}

proof fn unticks_at_any_limit(player: Player, other: Player) {
  require identical(other, Player { ..player, layer_limit: other.layer_limit })
  claim if player.without_long_presses() returns a and other.without_long_presses() returns b {
    identical(b, Player { ..a, layer_limit: other.layer_limit })
  }

  filter_same(
    player.habits,
    it => not player.is_long_press(it.input),
    it => not other.is_long_press(it.input),
  )
}

proof fn weighing_beats_each_lower_limit(
  player: Player,
  mode: Mode,
  earlier: EarlierModes,
  layer_limit: LayerLimit,
) {
  require layer_limit < player.layer_limit and not is_adopted_above(player, mode, layer_limit)
  require not is_adopted_above(player.without_long_presses(), mode, layer_limit)
  claim if weigh_long_presses(player, mode, earlier) returns higher
      and weigh_long_presses(Player { ..player, layer_limit }, mode, earlier) returns lower {
    is_no_worse(higher, lower)
  }

  decreases player.layer_limit

  spec stricter = Player { ..player, layer_limit: player.layer_limit - 1 }
  if not is_compared(player, mode) {
    // With none ticked, or one pinned, there's nothing to weigh.
    saving_beats_each_lower_limit(player, mode, earlier.unticked, layer_limit)
    saving_beats_each_lower_limit(player, mode, earlier.shown, layer_limit)
  } else if weigh_long_presses(player, mode, earlier) returns _
      and weigh_long_presses(Player { ..player, layer_limit }, mode, earlier) returns lower {
    if crowded_out(stricter, mode) returns surplus {
      is_always_crowded_out(stricter, lower)
      prove left_out(lower) >= surplus.size
    }

    if weigh_long_presses(stricter, mode, earlier) returns next {
      if layer_limit < stricter.layer_limit {
        unticks_at_any_limit(player, stricter)
        weighing_beats_each_lower_limit(stricter, mode, earlier, layer_limit)
      }

      prove is_no_worse(next, lower)
    }

    counts_what_is_left_out(lower)
    weighing_beats_the_next_limit(player, mode, earlier, stricter)
  }
}

// Either it was compared with the layout for a layer less, or it was sure to win.
proof fn weighing_beats_the_next_limit(
  player: Player,
  mode: Mode,
  earlier: EarlierModes,
  stricter: Player,
) {
  require is_compared(player, mode) and player.layer_limit > 1
  require identical(stricter, Player { ..player, layer_limit: player.layer_limit - 1 })
  require mode.adoption?.is_for(player, mode) != true
  require not is_adopted_above(player.without_long_presses(), mode, stricter.layer_limit)
  claim if weigh_long_presses(player, mode, earlier) returns higher {
    (weigh_long_presses(stricter, mode, earlier) returns _
        and is_no_worse(higher, weigh_long_presses(stricter, mode, earlier)))
      or (crowded_out(stricter, mode) returns _
        and leaves_out_less(higher, crowded_out(stricter, mode)))
      or (left_out(higher) == 0 and higher.layer_count == 1)
  }

  if weigh_long_presses(player, mode, earlier) returns higher {
    prove adopted_layout(player, mode) is none
    spec baseline = baseline_for(player, mode, earlier)
    if not is_final(baseline, earlier) {
      prove baseline_or_better(baseline, earlier) returns _
        and crowded_out(stricter, mode) returns _
      spec best = baseline_or_better(baseline, earlier)
      if not is_sure_to_win(best, crowded_out(stricter, mode)) {
        prove weigh_long_presses(stricter, mode, earlier) returns _
        spec next = weigh_long_presses(stricter, mode, earlier)
        spec lower = next.under_limit(player.layer_limit)
        prove or_lower(best, lower, baseline, earlier) returns _
        prove identical(higher, or_lower(best, lower, baseline, earlier))
        if next.uses_long_press() {
          prove is_no_worse(higher, lower)
        } else {
          unticked_layout_is_beaten(player, mode, earlier, stricter)
        }

        prove is_no_worse(higher, next)
      }
    }
  }
}

// A layout that uses no long press is the unticked one, which a higher limit never worsens.
proof fn unticked_layout_is_beaten(
  player: Player,
  mode: Mode,
  earlier: EarlierModes,
  stricter: Player,
) {
  require is_compared(player, mode) and player.layer_limit > 1
  require identical(stricter, Player { ..player, layer_limit: player.layer_limit - 1 })
  require mode.adoption?.is_for(player, mode) != true
  require not is_adopted_above(player.without_long_presses(), mode, stricter.layer_limit)
  claim if weigh_long_presses(player, mode, earlier) returns higher
      and weigh_long_presses(stricter, mode, earlier) returns next
      and not next.uses_long_press() {
    is_no_worse(higher, next)
  }

  if weigh_long_presses(player, mode, earlier) returns higher
      and weigh_long_presses(stricter, mode, earlier) returns next
      and not next.uses_long_press() {
    prove builds_on_unticked(next, stricter, mode, earlier)
    unticks_at_any_limit(player, stricter)
    spec unticked = player.without_long_presses()
    builds_on_a_better_layout(
      unticked,
      stricter.without_long_presses(),
      mode,
      earlier.unticked,
      higher,
      next,
    )
  }
}

proof fn builds_on_a_better_layout(
  player: Player,
  stricter: Player,
  mode: Mode,
  earlier: [NamedPairing],
  higher: Layout,
  next: Layout,
) {
  require identical(stricter, Player { ..player, layer_limit: stricter.layer_limit })
  require stricter.layer_limit < player.layer_limit
  require not is_adopted_above(player, mode, stricter.layer_limit)
  require save_layers(player, mode, earlier) returns _
    and save_layers(stricter, mode, earlier) returns _
  require builds_on(higher, save_layers(player, mode, earlier))
  require builds_on(next, save_layers(stricter, mode, earlier))
  require identical(next.mode, mode) and not next.uses_long_press()
  claim is_no_worse(higher, next)

  saving_beats_each_lower_limit(player, mode, earlier, stricter.layer_limit)
  prove save_layers(Player { ..player, layer_limit: stricter.layer_limit }, mode, earlier) returns _
}

spec fn builds_on_unticked(
  layout: Layout,
  player: Player,
  mode: Mode,
  earlier: EarlierModes,
) -> Bool {
  player.without_long_presses() returns _
    and save_layers(player.without_long_presses(), mode, earlier.unticked) returns _
    and builds_on(layout, save_layers(player.without_long_presses(), mode, earlier.unticked))
}

// A layout that uses no long press was adopted with none ticked too, and is chosen by way of that.
proof fn weighing_keeps_what_was_restored(
  player: Player,
  mode: Mode,
  earlier: EarlierModes,
  kept: Layout,
) {
  require is_restored(kept, player, mode)
  require mode.adoption is some(adoption) and identical(adoption.player, player)
  claim if weigh_long_presses(player, mode, earlier) returns chosen {
    chosen.pairings == kept.pairings and chosen.layer_count == kept.layer_count
  }

  // With none ticked, or one pinned, there's nothing to weigh.
  saving_keeps_what_was_restored(player, mode, earlier.unticked, kept)
  saving_keeps_what_was_restored(player, mode, earlier.shown, kept)
  if is_compared(player, mode) and weigh_long_presses(player, mode, earlier) returns chosen {
    if not kept.uses_long_press() and baseline_for(player, mode, earlier) returns baseline {
      baseline_is_what_was_restored(player, mode, earlier, kept)
      prove identical(chosen, baseline)
    }
  }
}

proof fn baseline_is_what_was_restored(
  player: Player,
  mode: Mode,
  earlier: EarlierModes,
  kept: Layout,
) {
  require is_restored(kept, player, mode) and not kept.uses_long_press()
  require mode.adoption is some(adoption) and identical(adoption.player, player)
  claim if baseline_for(player, mode, earlier) returns baseline { identical(baseline, kept) }

  if baseline_for(player, mode, earlier) returns _
      and player.without_long_presses() returns unticked {
    prove mode.adoption?.is_for(unticked, mode) == true
    restores_without_long_presses(kept, unticked)
    prove Layout.restored(unticked, mode, kept.layer_count, kept.pairings) returns _
    if Layout.restored(unticked, mode, kept.layer_count, kept.pairings) returns some(restored) {
      saving_keeps_what_was_restored(unticked, mode, earlier.unticked, restored)
      if restored.with_long_presses_of(player) returns ticked { prove identical(ticked, kept) }
    }
  }
}

// Whether this is the mode's adoption, for this player, and it has no input to spare.
spec fn is_restored(layout: Layout, player: Player, mode: Mode) -> Bool {
  mode.adoption is some(adoption)
    and adoption.is_for(player, mode)
    and adoption.layer_count == layout.layer_count
    and identical(adoption.pairings, layout.pairings)
    and identical(layout.player, player)
    and identical(layout.mode, mode)
    and layout.layer_count > 0
    and layout.held_back.is_empty()
    and wastes_no_input(layout)
}

proof fn saving_keeps_what_was_restored(
  player: Player,
  mode: Mode,
  earlier: [NamedPairing],
  kept: Layout,
) {
  require is_restored(kept, player, mode)
  claim if adopted_layout(player, mode) returns found { identical(found, some(kept)) }
  claim if save_layers(player, mode, earlier) returns planned { identical(planned, kept) }

  restores_a_layout(kept, player, mode)
}

proof fn has_the_same_stale_pins(player: Player, mode: Mode) {
  require not mode.pins_a_long_press(player)
  claim if player.without_long_presses() returns unticked
      and mode.without_stale_pins(player) returns a
      and mode.without_stale_pins(unticked) returns b {
    identical(a, b) and not a.pins_a_long_press(player)
  }

  if player.without_long_presses() returns unticked {
    prove every _, id in mode.pins { identical(unticked.inputs.get(id), player.inputs.get(id)) }
    if mode.stale_pins(player) returns a and mode.stale_pins(unticked) returns b {
      prove a.has(:pause) == b.has(:pause) and a.has(:next_layer) == b.has(:next_layer)
    }
  }
}

// Long presses would have displaced a pin in place, so their search is told of them all.
proof fn builds_on_with_pins_displaced(player: Player, wanted: Mode, earlier: EarlierModes) {
  require is_compared(player, wanted) and not wanted.pinned_in_place.is_empty()
  claim if with_pins_displaced(player, wanted, earlier) returns ordinary
      and mind_displaced_pins(player, ordinary, earlier) returns ticked
      and not is_adopted_with_a_long_press(ticked, player, ordinary)
      and player.without_long_presses() returns unticked_player
      and wanted.without_pins_in_place() returns told
      and mind_displaced_pins(unticked_player, told, earlier) returns planned
      and planned.under_pins_of(wanted) returns some(kept) {
    builds_on(ticked, kept)
  }

  if with_pins_displaced(player, wanted, earlier) returns ordinary
      and mind_displaced_pins(player, ordinary, earlier) returns ticked
      and not is_adopted_with_a_long_press(ticked, player, ordinary)
      and player.without_long_presses() returns unticked_player
      and wanted.without_pins_in_place() returns told
      and mind_displaced_pins(unticked_player, told, earlier) returns planned
      and planned.under_pins_of(wanted) returns some(kept) {
    prove not unticked_player.has_long_press()
    prove not ordinary.in_place_unticked.is_empty() and not ordinary.pins_a_long_press(player)
    prove around_displaced_pins(player, ordinary, earlier) returns _
    prove unticked_around_pins(unticked_player, ordinary, earlier) returns _
    keeps_the_unticked_layout(unticked_player, wanted, earlier, planned, ordinary)
    is_the_better_of_two(player, ordinary, earlier)
    if unticked_around_pins(unticked_player, ordinary, earlier) is some(again) {
      prove builds_on(ticked, again)
      more_placed_is_no_worse(again, kept)
    }
  }
}

proof fn wastes_none_under_more_pins(planned: Layout, mode: Mode) {
  require is_told(planned.mode, mode) and wastes_no_input(planned)
  claim if planned.under_pins_of(mode) returns some(kept) { wastes_no_input(kept) }

  prove every job, pin in planned.mode.pins { mode.pins.get(job) == pin }
}

// Whether a layout is what `propose` gives for a mode that has no stale pins.
spec fn is_chosen(layout: Layout, player: Player, wanted: Mode, earlier: EarlierModes) -> Bool {
  wanted.without_pins_in_place() returns _
    and mind_displaced_pins(player, wanted.without_pins_in_place(), earlier) returns _
    and mind_displaced_pins(player, wanted.without_pins_in_place(), earlier)
      .under_pins_of(wanted) returns _
    and match mind_displaced_pins(player, wanted.without_pins_in_place(), earlier)
        .under_pins_of(wanted) {
          some(kept) => identical(layout, kept)
          none => with_pins_displaced(player, wanted, earlier) returns _
            and mind_displaced_pins(
              player,
              with_pins_displaced(player, wanted, earlier),
              earlier,
            ) returns _
            and identical(
              layout,
              mind_displaced_pins(player, with_pins_displaced(player, wanted, earlier), earlier),
            )
        }
}

proof fn is_one_of_two_choices(player: Player, mode: Mode, earlier: EarlierModes) {
  claim if propose(player, mode, earlier: earlier) returns proposed {
    mode.without_stale_pins(player) returns _
      and is_chosen(proposed, player, mode.without_stale_pins(player), earlier)
  }
}

proof fn builds_on_either_way(
  player: Player,
  wanted: Mode,
  earlier: EarlierModes,
  ticked: Layout,
  unticked: Layout,
) {
  require is_compared(player, wanted) and is_chosen(ticked, player, wanted, earlier)
  require player.without_long_presses() returns _
  require is_chosen(unticked, player.without_long_presses(), wanted, earlier)
  require not is_adopted_with_a_long_press(ticked, player, ticked.mode.without_pins_in_place())
  require ticked.mode.pinned_in_place.is_empty() or not unticked.mode.pinned_in_place.is_empty()
  claim builds_on(ticked, unticked)

  spec unticked_player = player.without_long_presses()
  spec told = wanted.without_pins_in_place()
  spec ordinary = wanted.with_all_pins_ordinary()
  spec chosen = mind_displaced_pins(player, told, earlier)
  spec planned = mind_displaced_pins(unticked_player, told, earlier)
  prove not unticked_player.has_long_press() and is_compared(player, told)
  minding_builds_on_unticked(player, told, earlier)
  pins_in_place_keep_the_rank(chosen, wanted)
  pins_in_place_keep_the_rank(planned, wanted)
  displaces_only_a_pin_in_place(chosen, wanted)
  displaces_only_a_pin_in_place(planned, wanted)

  // If both keep the pins in place, that's all. Otherwise both displace one, or only long presses
  // do.
  if planned.under_pins_of(wanted) is none {
    prove identical(with_pins_displaced(player, wanted, earlier), ordinary)
    hides_no_ordinary_pin(ticked.mode)
    minding_builds_on_unticked(player, ordinary, earlier)
  } else if chosen.under_pins_of(wanted) is none {
    hides_no_ordinary_pin(ticked.mode)
    builds_on_with_pins_displaced(player, wanted, earlier)
  }
}
