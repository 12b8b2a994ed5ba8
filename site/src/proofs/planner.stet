part of planner

pub proof fn only_a_stale_pin_costs_pause(layout: Layout) {
  require layout.mode.stale_pins(layout.player).is_empty()
  claim has_pause_if_he_has_a_switch(layout)

  // A pin that isn't stale is on a switch, which Pause can use.
  if layout.mode.pins.get(:pause) is some(pin) { has_pause_if_he_can(layout, pin) }
}

// A proposal's own copy of the mode says what the search was told of, so it leads to the same
// layout.
proof fn follows_from_its_own_mode(player: Player, mode: Mode, earlier: EarlierModes) {
  claim if propose(player, mode, earlier: earlier) returns proposed {
    proposed.mode.without_pins_in_place() returns _
      and mind_displaced_pins(player, proposed.mode.without_pins_in_place(), earlier) returns _
      and is_under_more_pins(
        proposed,
        mind_displaced_pins(player, proposed.mode.without_pins_in_place(), earlier),
      )
  }

  if propose(player, mode, earlier: earlier) returns proposed
      and mode.without_stale_pins(player) returns wanted
      and wanted.without_pins_in_place() returns told
      and mind_displaced_pins(player, told, earlier) returns planned
      and planned.under_pins_of(wanted) returns kept {
    if kept is not none {
      // The search wasn't told of the pins in place.
      minding_gives_the_same_again(player, told, earlier)
      pins_in_place_keep_the_rank(planned, wanted)
    } else {
      minding_gives_the_same_again(player, with_pins_displaced(player, wanted, earlier), earlier)
      hides_no_ordinary_pin(proposed.mode)
    }
  }
}

spec fn is_under_more_pins(layout: Layout, planned: Layout) -> Bool {
  identical(layout.pairings, planned.pairings)
    and identical(layout.mode.without_pins_in_place(), planned.mode)
    and ranks_the_same(layout, planned)
}

proof fn minding_gives_the_same_again(player: Player, mode: Mode, earlier: EarlierModes) {
  require mode.pinned_in_place.is_empty()
  claim if mind_displaced_pins(player, mode, earlier) returns layout {
    mind_displaced_pins(player, layout.mode, earlier) returns _
      and identical(mind_displaced_pins(player, layout.mode, earlier), layout)
  }
}

// A layout stays as it is under other pins, if it keeps them and the search isn't told of them.
pub proof fn same_search_same_layout(
  player: Player,
  mode: Mode,
  earlier: EarlierModes,
  pinned: Mode,
) {
  claim if propose(player, mode, earlier: earlier) returns before
      and propose(player, pinned, earlier: earlier) returns after
      and is_hidden_and_kept(pinned, before) {
    identical(after.pairings, before.pairings)
      and after.layer_count == before.layer_count
      and identical(after.mode.without_pins_in_place(), before.mode.without_pins_in_place())
  }

  if propose(player, mode, earlier: earlier) returns before
      and propose(player, pinned, earlier: earlier) returns _
      and is_hidden_and_kept(pinned, before) {
    follows_from_its_own_mode(player, mode, earlier)
    prove identical(pinned.without_stale_pins(player), pinned)
    prove pinned.without_pins_in_place() returns _
    prove mind_displaced_pins(player, pinned.without_pins_in_place(), earlier) returns _
    spec planned = mind_displaced_pins(player, pinned.without_pins_in_place(), earlier)
    prove identical(planned.pairings, before.pairings) and identical(planned.player, before.player)

    prove planned.under_pins_of(pinned) is not none
  }
}

spec fn is_hidden_and_kept(pinned: Mode, layout: Layout) -> Bool {
  identical(pinned.without_pins_in_place(), layout.mode.without_pins_in_place())
    and pinned.stale_pins(layout.player).is_empty()
    and layout.layer_count > 0
    and every it in layout.pairings { may_use(layout.player, pinned, it.job, it.input) }
    and every job in pinned.pinned_in_place { layout.pairing_of(job) is not none }
}

proof fn hides_no_ordinary_pin(mode: Mode) {
  require mode.pinned_in_place.is_empty()
  claim identical(mode.without_pins_in_place(), mode)

  maps_go_by_entries()
}

// Whether this is what the search is told of a mode.
spec fn is_told(told: Mode, mode: Mode) -> Bool {
  identical(told, Mode {
    ..mode.without_pins_in_place(),
    in_place_unticked: told.in_place_unticked,
  })
}

proof fn pins_in_place_keep_the_rank(planned: Layout, mode: Mode) {
  require is_told(planned.mode, mode)
  claim if planned.under_pins_of(mode) returns some(pinned) { ranks_the_same(pinned, planned) }

  if planned.under_pins_of(mode) returns some(pinned) {
    prove identical(pinned.unplaced(), planned.unplaced())
    count_same(
      planned.unplaced(),
      job => pinned.mode.pins.has(job),
      job => planned.mode.pins.has(job),
    )
  }
}

spec fn ranks_the_same(a: Layout, b: Layout) -> Bool {
  pins_left_out(a) == pins_left_out(b)
    and steering_left_out(a) == steering_left_out(b)
    and left_out(a) == left_out(b)
    and a.layer_count == b.layer_count
}

proof fn saving_beats_each_lower_limit(
  player: Player,
  mode: Mode,
  earlier: [NamedPairing],
  layer_limit: LayerLimit,
) {
  require layer_limit < player.layer_limit and not is_adopted_above(player, mode, layer_limit)
  claim if save_layers(player, mode, earlier) returns higher
      and save_layers(Player { ..player, layer_limit }, mode, earlier) returns lower {
    is_no_worse(higher, lower)
  }

  decreases player.layer_limit

  spec stricter = Player { ..player, layer_limit: player.layer_limit - 1 }
  if save_layers(player, mode, earlier) returns _
      and save_layers(Player { ..player, layer_limit }, mode, earlier) returns lower {
    if crowded_out(stricter, mode) returns surplus {
      is_always_crowded_out(stricter, lower)
      prove left_out(lower) >= surplus.size
    }

    if save_layers(stricter, mode, earlier) returns next {
      if layer_limit < stricter.layer_limit {
        saving_beats_each_lower_limit(stricter, mode, earlier, layer_limit)
      }

      prove is_no_worse(next, lower)
    }

    saving_beats_the_next_limit(player, mode, earlier, stricter)
  }
}

// Either it was compared with the layout for a layer less, or it was sure to win.
proof fn saving_beats_the_next_limit(
  player: Player,
  mode: Mode,
  earlier: [NamedPairing],
  stricter: Player,
) {
  require player.layer_limit > 1 and mode.adoption?.is_for(player, mode) != true
  require identical(stricter, Player { ..player, layer_limit: player.layer_limit - 1 })
  claim if save_layers(player, mode, earlier) returns higher {
    (save_layers(stricter, mode, earlier) returns _
        and is_no_worse(higher, save_layers(stricter, mode, earlier)))
      or (crowded_out(stricter, mode) returns _
        and leaves_out_less(higher, crowded_out(stricter, mode)))
  }

  if save_layers(player, mode, earlier) returns higher {
    prove adopted_layout(player, mode) returns _ and adopted_layout(player, mode) is none
    spec surplus = crowded_out(stricter, mode)
    spec needs = needs_of(player, mode, earlier)
    if surplus.is_empty() or not is_sure_to_win(assign_inputs(player, mode, needs), surplus) {
      prove save_layers(stricter, mode, earlier) returns _
      spec lower = save_layers(stricter, mode, earlier).under_limit(player.layer_limit)
      prove is_no_worse(higher, lower)
    } else {
      // The lower limit wasn't tried.
      prove leaves_out_less(higher, surplus)
    }
  }
}

// If a mode's adoption has the pairings of a sound layout, those are what's proposed for it.
pub proof fn proposes_what_was_adopted(
  player: Player,
  mode: Mode,
  earlier: EarlierModes,
  shown: Layout,
) {
  require is_adoption_of(shown, player, mode) and wastes_no_input(shown) and shown.layer_count > 0
  require mode.stale_pins(player).is_empty()
  require every job in mode.pinned_in_place { shown.pairing_of(job) is not none }
  claim if propose(player, mode, earlier: earlier) returns after {
    after.pairings == shown.pairings and after.layer_count == shown.layer_count
  }

  if propose(player, mode, earlier: earlier) returns _
      and mode.without_pins_in_place() returns told {
    prove identical(mode.without_stale_pins(player), mode)
    prove every it in shown.pairings { may_use(player, told, it.job, it.input) }
    restores_a_layout(shown, player, told)
    prove Layout.restored(player, told, shown.layer_count, shown.pairings) returns _
    if Layout.restored(player, told, shown.layer_count, shown.pairings) returns some(restored) {
      prove wastes_no_input(restored)
      weighing_keeps_what_was_restored(player, told, earlier, restored)
      prove identical(told.with_all_pins_ordinary(), told)
    }

    if mind_displaced_pins(player, told, earlier) returns planned {
      prove weigh_long_presses(player, told, earlier) returns _
      prove identical(planned, weigh_long_presses(player, told, earlier))
      prove planned.pairings == shown.pairings and planned.layer_count == shown.layer_count
      prove planned.under_pins_of(mode) is not none
    }
  }
}

// Only his habits and the mode's adoption differ from the layout's own.
spec fn is_adoption_of(shown: Layout, player: Player, mode: Mode) -> Bool {
  identical(player, Player { ..shown.player, habits: player.habits })
    and identical(mode, Mode { ..shown.mode, in_place_unticked: [], adoption: mode.adoption })
    and mode.adoption is some(adoption)
    and identical(adoption.player, player)
    and adoption.is_for(player, mode.without_pins_in_place())
    and adoption.layer_count == shown.layer_count
    and identical(adoption.pairings, shown.pairings)
}

// What a layout tells the later modes goes only by its pairings and the pins that aren't hidden.
pub proof fn tells_later_modes_the_same(player: Player, a: Mode, b: Mode, earlier: EarlierModes) {
  claim if proposal_for(player, a, earlier) returns first
      and proposal_for(player, b, earlier) returns second
      and identical(first.layout.pairings, second.layout.pairings)
      and identical(
        first.layout.mode.without_pins_in_place(),
        second.layout.mode.without_pins_in_place(),
      ) {
    identical(first.unticked, second.unticked)
  }
}
