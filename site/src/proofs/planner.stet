part of planner

// A layout stays as it is under other pins, if it keeps them and the search isn't told of them.
pub proof fn same_search_same_layout(player: Player, mode: Mode, elsewhere: [Habit], pinned: Mode) {
  claim if propose(player, mode, elsewhere: elsewhere) returns before
      and propose(player, pinned, elsewhere: elsewhere) returns after
      and is_hidden_and_kept(pinned, before) {
    after.pairings == before.pairings and after.layer_count == before.layer_count
  }

  if propose(player, mode, elsewhere: elsewhere) returns before
      and propose(player, pinned, elsewhere: elsewhere) returns _
      and is_hidden_and_kept(pinned, before) {
    spec ordinary = Mode { ..mode, pinned_in_place: [] }
    prove ordinary.without_pins_in_place() returns _
    hides_no_ordinary_pin(ordinary)
    prove before.mode.without_pins_in_place() returns _
    prove pinned.without_pins_in_place() returns _
    prove plan(player, pinned.without_pins_in_place(), elsewhere) returns _
    spec planned = plan(player, pinned.without_pins_in_place(), elsewhere)
    prove identical(planned.pairings, before.pairings) and identical(planned.player, before.player)
    prove planned.layer_count == before.layer_count

    prove planned.under_pins_of(pinned) is not none
  }
}

spec fn is_hidden_and_kept(pinned: Mode, layout: Layout) -> Bool {
  identical(pinned.without_pins_in_place(), layout.mode.without_pins_in_place())
    and layout.layer_count > 0
    and every it in layout.pairings { may_use(layout.player, pinned, it.job, it.input) }
    and every job in pinned.pinned_in_place { layout.pairing_of(job) is not none }
}

proof fn hides_no_ordinary_pin(mode: Mode) {
  require mode.pinned_in_place.is_empty()
  claim identical(mode.without_pins_in_place(), mode)

  maps_go_by_entries()
}
