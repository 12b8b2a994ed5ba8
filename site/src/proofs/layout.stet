part of layout

proof fn meets_every_layer(pairing: Pairing, other: Pairing, layer_count: Size) {
  require any layer in other.layers { 0 <= layer < layer_count }
  claim if every layer in 0..layer_count { pairing.layers.has(layer) } {
    share_a_layer(pairing, other)
  }
}

// If a layout with none ticked wastes no input, then all that ticking can spare is a long press.
pub proof fn only_long_presses_are_spare(unticked: Layout, ticked: Layout, filled: Layout) {
  require wastes_no_input(unticked)
  require identical(unticked.player, ticked.player.without_long_presses())
  require identical(ticked, unticked.with_long_presses_of(ticked.player))
  require extends(filled, ticked)
  require identical(filled, ticked) or uses_a_spare_input(filled, ticked)
  claim filled.uses_long_press()
    or (filled.pairings == unticked.pairings and filled.layer_count == unticked.layer_count)

  if not filled.uses_long_press() {
    prove every it in filled.pairings {
      identical(unticked.player.inputs.get(it.input), ticked.player.inputs.get(it.input))
    }

    if unticked.layer_count == 0 {
      prove filled.pairing_of(:pause) is none
      prove filled.layer_count == 0
      prove filled.pairings.is_empty() and unticked.pairings.is_empty()
    } else {
      prove every it in filled.pairings {
        if it.job is :action(_) { is_ruled_out(unticked, it.job, it.input) }
      }

      prove every it in filled.pairings {
        if it.job is :action(_) { is_ruled_out(ticked, it.job, it.input) }
      }
    }
  }
}

// A layout that uses no long press can be restored with none ticked, and wastes no more inputs.
pub proof fn restores_without_long_presses(layout: Layout, unticked: Player) {
  require identical(unticked, layout.player.without_long_presses())
  require layout.layer_count > 0 and not layout.uses_long_press() and wastes_no_input(layout)
  claim if Layout.restored(
    unticked, layout.mode, layout.layer_count, layout.pairings,
  ) returns found {
    found is some(restored) and wastes_no_input(restored)
  }

  prove every it in layout.pairings {
    identical(unticked.inputs.get(it.input), layout.player.inputs.get(it.input))
  }

  prove every it in layout.pairings { may_use(unticked, layout.mode, it.job, it.input) }
  prove every id, input in unticked.inputs {
    layout.player.inputs.get(id) is some(it) and identical(it, input) and not it.is_long_press()
  }
}

pub proof fn has_no_layer_without_a_switch(layout: Layout) {
  require every _, input in layout.player.inputs { input.source == :joystick }
  claim layout.layer_count == 0

  if layout.layer_count > 0 {
    prove any it in layout.pairings { it.job == :pause and it.layers.has(0) }
  }
}

pub proof fn places_nothing(layout: Layout) {
  require layout.layer_count == 0
  claim layout.pairings.is_empty()
}
