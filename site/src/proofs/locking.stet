part of locking

spec fn has_the_lock_of(mode: Mode, was: Mode, shown: Layout) -> Bool {
  identical(mode, Mode { ..was, lock: mode.lock })
    and mode.lock is some(lock)
    and is_lock_of(lock, shown)
}

proof fn locks_as_shown(player: Player, was: Mode, shown: Layout, mode: Mode) {
  require is_for(shown, player, was) and has_the_lock_of(mode, was, shown)
  claim is_locked_as(mode.without_stale_pins(player), shown)
}

proof fn keeps_what_was_locked(shown: Layout, player: Player, entered: Mode) {
  require is_locked_as(entered.without_stale_pins(player), shown)
  require shown.layer_count > 0 and has_lost_nothing(player, shown.player)
  claim if locked_layout(player, entered) returns kept { stays_put(kept, shown) }

  if locked_layout(player, entered) returns kept {
    spec mode = entered.without_stale_pins(player)
    restores_what_he_can_still_do(shown, player, mode)
    prove Layout.restored(player, mode, shown.layer_count, shown.pairings) returns _
    prove identical(kept.pairings, shown.pairings) and kept.layer_count == shown.layer_count
    prove every it in shown.pairings { kept.is_toggle(it.job) == shown.is_toggle(it.job) } by {
      keeps_a_toggle(shown, kept, it)
    }
  }
}

proof fn restores_what_he_can_still_do(shown: Layout, player: Player, mode: Mode) {
  require is_locked_as(mode, shown)
    and shown.layer_count > 0
    and has_lost_nothing(player, shown.player)
  claim if Layout.restored(player, mode, shown.layer_count, shown.pairings) returns found {
    found is not none
  }

  prove every it in shown.pairings { may_use(player, mode, it.job, it.input) }
  prove every it in shown.pairings {
    player.switch_of(it.input) == shown.player.switch_of(it.input)
  }

  prove every a in shown.pairings {
    every b in shown.pairings {
      if mode.needs_together(a.job, b.job) { player.can_combine(a.input, b.input) }
    }
  }

  prove every a in shown.pairings {
    every b in shown.pairings {
      sets_off(player, mode, a.job, a.input, b.input)
        == sets_off(shown.player, shown.mode, a.job, a.input, b.input)
    }
  }

  prove every it in shown.pairings {
    mode.action(it.job)?.is_on_every_layer == shown.mode.action(it.job)?.is_on_every_layer
  }
}

proof fn keeps_a_toggle(shown: Layout, kept: Layout, pairing: Pairing) {
  require is_locked_as(kept.mode, shown) and has_lost_nothing(kept.player, shown.player)
  require identical(kept.pairings, shown.pairings) and shown.pairings.has(pairing)
  claim kept.is_toggle(pairing.job) == shown.is_toggle(pairing.job)

  prove shown.pairing_of(pairing.job) == pairing and kept.pairing_of(pairing.job) == pairing
  prove every it in shown.pairings {
    kept.player.inputs.get(it.input)?.long_press_of
      == shown.player.inputs.get(it.input)?.long_press_of
  }

  prove if shown.is_toggle(pairing.job) {
    shown.mode.action(pairing.job) is some(action) and action.gesture == :hold and action.may_toggle
  }
}
