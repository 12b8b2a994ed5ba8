part of planner

// Both layouts are for the same pins, so with none ticked both limits keep those in place, or
// neither does.
proof fn arrangement_beats_each_lower_limit(
  player: Player,
  mode: Mode,
  elsewhere: Elsewhere,
  layer_limit: LayerLimit,
) {
  require layer_limit < player.layer_limit and not has_adopted_above(player, mode, layer_limit)
  require mode.pinned_in_place.is_empty()
  claim if arrange(player, mode, elsewhere) returns higher
      and arrange(Player { ..player, layer_limit }, mode, elsewhere) returns lower
      and identical(higher.mode, mode)
      and identical(lower.mode, mode) {
    is_no_worse(higher, lower)
  }

  spec strict = Player { ..player, layer_limit }
  if arrange(player, mode, elsewhere) returns higher
      and arrange(strict, mode, elsewhere) returns lower
      and identical(higher.mode, mode)
      and identical(lower.mode, mode) {
    if mode.in_place_unticked.is_empty() {
      hides_no_ordinary_pin(mode)
      prove identical(mode.noting([], []), mode)
      choice_beats_each_lower_limit(player, mode, elsewhere, layer_limit)
    } else if not player.has_long_press() {
      plan_in_place_beats_each_lower_limit(player, mode, elsewhere, layer_limit)
    } else {
      unticks_at_any_limit(player, strict)
      plan_in_place_beats_each_lower_limit(
        player.without_long_presses(),
        mode,
        elsewhere,
        layer_limit,
      )
      long_presses_beat_each_lower_limit(player, mode, elsewhere, layer_limit)
      is_the_better_of_two(player, mode, elsewhere)
      is_the_better_of_two(strict, mode, elsewhere)
    }
  }
}

proof fn plan_in_place_beats_each_lower_limit(
  player: Player,
  mode: Mode,
  elsewhere: Elsewhere,
  layer_limit: LayerLimit,
) {
  require layer_limit < player.layer_limit and mode.pinned_in_place.is_empty()
  require not is_adopted_above(
    player,
    mode.noting(mode.in_place_unticked, []).without_pins_in_place(),
    layer_limit,
  )
  claim if plan_in_place(player, mode, elsewhere) returns some(higher)
      and plan_in_place(Player { ..player, layer_limit }, mode, elsewhere) returns some(lower) {
    is_no_worse(higher, lower)
  }

  if plan_in_place(player, mode, elsewhere) returns some(_)
      and plan_in_place(Player { ..player, layer_limit }, mode, elsewhere) returns some(_) {
    spec told = mode.noting(mode.in_place_unticked, []).without_pins_in_place()
    beats_each_lower_limit(player, told, elsewhere.unticked, layer_limit)
    ranks_as_its_hidden_plan(player, mode, elsewhere)
    ranks_as_its_hidden_plan(Player { ..player, layer_limit }, mode, elsewhere)
  }
}

proof fn ranks_as_its_hidden_plan(player: Player, mode: Mode, elsewhere: Elsewhere) {
  require mode.pinned_in_place.is_empty()

  spec hidden = mode.noting(mode.in_place_unticked, [])
  claim if plan_in_place(player, mode, elsewhere) returns some(kept) {
    hidden.without_pins_in_place() returns _
      and plan(player, hidden.without_pins_in_place(), elsewhere.unticked) returns _
      and ranks_the_same(kept, plan(player, hidden.without_pins_in_place(), elsewhere.unticked))
  }

  if plan_in_place(player, mode, elsewhere) returns some(_) {
    pins_in_place_keep_the_rank(
      plan(player, hidden.without_pins_in_place(), elsewhere.unticked),
      hidden,
    )
  }
}

proof fn long_presses_beat_each_lower_limit(
  player: Player,
  mode: Mode,
  elsewhere: Elsewhere,
  layer_limit: LayerLimit,
) {
  require layer_limit < player.layer_limit and mode.pinned_in_place.is_empty()
  claim if best_with_long_presses(player, mode, elsewhere) returns found
      and best_with_long_presses(Player { ..player, layer_limit }, mode, elsewhere) returns some(
        lower
      ) {
    found is some(higher) and is_no_worse(higher, lower)
  }

  decreases player.layer_limit

  spec stricter = Player { ..player, layer_limit: player.layer_limit - 1 }
  if best_with_long_presses(player, mode, elsewhere) returns _
      and best_with_long_presses(Player { ..player, layer_limit }, mode, elsewhere) returns some(
        lower
      ) {
    if crowded_out(stricter, mode) returns surplus {
      is_always_crowded_out(stricter, lower)
      prove left_out(lower) >= surplus.size
    }

    if layer_limit < stricter.layer_limit {
      long_presses_beat_each_lower_limit(stricter, mode, elsewhere, layer_limit)
    }

    long_presses_beat_the_next_limit(player, mode, elsewhere, stricter)
  }
}

// Either it was compared with the best for a layer less, or it was sure to win.
proof fn long_presses_beat_the_next_limit(
  player: Player,
  mode: Mode,
  elsewhere: Elsewhere,
  stricter: Player,
) {
  require player.layer_limit > 1 and mode.pinned_in_place.is_empty()
  require identical(stricter, Player { ..player, layer_limit: player.layer_limit - 1 })
  claim if best_with_long_presses(player, mode, elsewhere) returns found {
    (best_with_long_presses(stricter, mode, elsewhere) returns _
        and if best_with_long_presses(stricter, mode, elsewhere) is some(next) {
          found is some(higher) and is_no_worse(higher, next)
        })
      or (crowded_out(stricter, mode) returns _
        and found is some(higher)
        and leaves_out_less(higher, crowded_out(stricter, mode)))
  }

  if best_with_long_presses(player, mode, elsewhere) returns found {
    spec plain = unticked_to_beat(player, mode, elsewhere)
    spec best = or_searched(plain, elsewhere)
    if best.uses_long_press() and is_sure_to_win(best, crowded_out(stricter, mode)) {
      prove identical(found, some(best))
    } else {
      prove best_with_long_presses(stricter, mode, elsewhere) returns _
    }
  }
}

// It's as good as the plan with none ticked and as the best with long presses, and no better than
// both.
proof fn is_the_better_of_two(player: Player, mode: Mode, elsewhere: Elsewhere) {
  require player.has_long_press() and mode.pinned_in_place.is_empty()
  claim if around_pins(player, mode, elsewhere) returns some(layout) {
    player.without_long_presses() returns _
      and plan_in_place(player.without_long_presses(), mode, elsewhere) returns _
      and best_with_long_presses(player, mode, elsewhere) returns _
      and plan_in_place(player.without_long_presses(), mode, elsewhere) is some(plain)
      and builds_on(layout, plain)
      and match best_with_long_presses(player, mode, elsewhere) {
        some(best) =>
          is_no_worse(layout, best) and (is_no_worse(best, layout) or is_no_worse(plain, layout))
        none => is_no_worse(plain, layout)
      }
  }
}

proof fn arrangement_builds_on_the_plan(player: Player, mode: Mode, elsewhere: Elsewhere) {
  require is_compared(player, mode) and mode.pinned_in_place.is_empty()
  claim if arrange(player, mode, elsewhere) returns ticked
      and player.without_long_presses() returns plain
      and arrange(plain, mode, elsewhere) returns unticked
      and not is_adopted_with_a_long_press(ticked, player, mode) {
    builds_on(ticked, unticked)
  }

  if arrange(player, mode, elsewhere) returns ticked
      and player.without_long_presses() returns plain
      and arrange(plain, mode, elsewhere) returns unticked
      and not is_adopted_with_a_long_press(ticked, player, mode) {
    prove not plain.has_long_press() and not mode.pins_a_long_press(plain)
    is_the_better_of_two(player, mode, elsewhere)
    if around_pins(player, mode, elsewhere) is none {
      prove around_pins(plain, mode, elsewhere) is none
      prove builds_on_the_plan(ticked, player, mode.noting([], []), elsewhere)
      prove identical(unticked, plan(plain, mode.noting([], []), elsewhere.unticked))
    }
  }
}

proof fn hides_in_two_steps(mode: Mode, earlier: [Job], both: [Job]) {
  require every job: Job {
    both.has(job) == (earlier.has(job) or mode.pinned_in_place.has(job))
  }

  claim if mode.without_pins_in_place() returns told
      and told.noting(earlier, []).without_pins_in_place() returns twice
      and mode.noting(both, []).without_pins_in_place() returns once {
    identical(once, twice)
  }

  maps_go_by_entries()
  filters_in_two_steps(mode.pins.entry_list(), mode.pinned_in_place, earlier, both)
}

proof fn filters_in_two_steps(
  pins: [MapEntry<Job, InputId>],
  first: [Job],
  second: [Job],
  both: [Job],
) {
  require every job: Job { both.has(job) == (first.has(job) or second.has(job)) }
  claim identical(
    pins.filter(it => not first.has(it.key)).filter(it => not second.has(it.key)),
    pins.filter(it => not both.has(it.key)),
  )

  if not pins.is_empty() {
    filters_in_two_steps(pins[..pins.size - 1], first, second, both)
  }
}

// With none ticked, the mode from `with_ordinary_pins` has the layout that it had before.
proof fn keeps_the_plan_in_place(
  plain: Player,
  wanted: Mode,
  elsewhere: Elsewhere,
  planned: Layout,
  ordinary: Mode,
) {
  require not plain.has_long_press() and wanted.without_pins_in_place() returns _
  require arrange(plain, wanted.without_pins_in_place(), elsewhere) returns _
  require identical(planned, arrange(plain, wanted.without_pins_in_place(), elsewhere))
  require planned.under_pins_of(wanted) returns _ and planned.under_pins_of(wanted) is not none
  require identical(ordinary, wanted.noting([], ordinary.in_place_unticked))
  require ordinary.in_place_unticked == planned.mode.in_place_unticked + wanted.pinned_in_place
  claim if plan_in_place(plain, ordinary, elsewhere) returns found {
    found is some(again)
      and identical(again.pairings, planned.pairings)
      and again.layer_count == planned.layer_count
  }

  if plan_in_place(plain, ordinary, elsewhere) returns _ {
    spec earlier = planned.mode.in_place_unticked
    spec hidden = ordinary.noting(ordinary.in_place_unticked, [])
    prove hidden.without_pins_in_place() returns _
    is_planned_without_them(plain, wanted.without_pins_in_place(), elsewhere)
    hides_in_two_steps(wanted, earlier, ordinary.in_place_unticked)
    spec unpinned = hidden.without_pins_in_place()
    prove identical(unpinned, planned.mode.noting(earlier, []).without_pins_in_place())
    spec found = plan(plain, unpinned, elsewhere.unticked)
    prove identical(found.pairings, planned.pairings) and found.layer_count == planned.layer_count
    prove every job in hidden.pinned_in_place { found.pairing_of(job) is not none }
    prove every it in found.pairings { may_use(plain, hidden, it.job, it.input) }
    prove found.under_pins_of(hidden) is not none
  }
}

// With none ticked, a layout is the plan for its mode without the pins that it notes as in place.
proof fn is_planned_without_them(plain: Player, mode: Mode, elsewhere: Elsewhere) {
  require not plain.has_long_press() and mode.pinned_in_place.is_empty()
  claim if arrange(plain, mode, elsewhere) returns layout {
    is_plan_of(layout, layout.mode.noting(layout.mode.in_place_unticked, []), elsewhere)
  }

  if arrange(plain, mode, elsewhere) returns layout {
    prove around_pins(plain, mode, elsewhere) returns _
    if around_pins(plain, mode, elsewhere) is none {
      spec ordinary = mode.noting([], [])
      hides_no_ordinary_pin(ordinary)
      prove choose(plain, ordinary, elsewhere) returns _
      prove identical(layout, choose(plain, ordinary, elsewhere))
      prove identical(layout, plan(plain, ordinary, elsewhere.unticked))
      prove is_plan_of(layout, ordinary, elsewhere)
    } else {
      prove identical(some(layout), plan_in_place(plain, mode, elsewhere))
      prove is_plan_of(layout, mode.noting(mode.in_place_unticked, []), elsewhere)
    }
  }
}

spec fn is_plan_of(layout: Layout, hidden: Mode, elsewhere: Elsewhere) -> Bool {
  hidden.without_pins_in_place() returns _
    and plan(layout.player, hidden.without_pins_in_place(), elsewhere.unticked) returns _
    and identical(
      layout.pairings,
      plan(layout.player, hidden.without_pins_in_place(), elsewhere.unticked).pairings,
    )
    and layout.layer_count
      == plan(layout.player, hidden.without_pins_in_place(), elsewhere.unticked).layer_count
    and every job in hidden.pinned_in_place { layout.pairing_of(job) is not none }
}

proof fn displaces_only_a_pin_in_place(layout: Layout, wanted: Mode) {
  require wanted.without_pins_in_place() returns _
  require is_told(layout.mode, wanted)
  claim if layout.under_pins_of(wanted) returns none { not wanted.pinned_in_place.is_empty() }

  if wanted.pinned_in_place.is_empty() { hides_no_ordinary_pin(wanted) }
}
