// How a lock gives way when he takes something that it uses. What's shown leaves out all that he
// can't do just now. What's saved leaves out only what he has lost for good.
part of locking

// What he's shown of a lock. The rules on Layout outrank it, so this is as much as keeps them.
pub fn locked_layout(player: Player, entered: Mode) -> Layout {
  claim identical(result.player, player)
    and identical(result.mode, entered.without_stale_pins(player))
  claim has_pause_if_he_has_a_switch(result)

  lock = entered.lock else panic("the game is locked")
  mode = entered.without_stale_pins(player)
  layout = Layout.restored(player, mode, lock.layer_count, lock.pairings)
    else with_pause_at_least_cost(player, mode, on_his_inputs(player, mode, lock))
  proof only_a_stale_pin_costs_pause(layout)
  layout
}

// What he can still do of a lock, with Pause on this input. It's none if Pause can't use that.
fn playable_part(player: Player, mode: Mode, lock: Lock, pause: InputId) -> Layout? {
  claim if result is some(made) {
    identical(made.player, player) and identical(made.mode, mode)
  }

  layer_count = min(lock.layer_count, player.layer_limit)
  layered = match input_in(lock, :next_layer) {
    some(next) => Layout.layered(player, mode, layer_count, pause, next)
    none => none
  }

  var layout = layered else try Layout.single(player, mode, pause)

  // The layout refuses what would break a rule, so the most important actions go in first.
  for job in mode.jobs().sorted_by(job => -importance_of(mode, job)) {
    was = lock.pairings.first_where(it => it.job == job) else continue
    layers = was.layers.filter(layer => layer < layout.layer_count)
    _ = layout.add(Pairing { ..was, layers })
  }

  layout
}

fn input_in(lock: Lock, job: Job) -> InputId? {
  lock.pairings.first_where(it => it.job == job)?.input
}

// Every change that he makes goes through here, so that no lock is left with an input that's gone.
pub fn apply_change(edit workspace: Workspace, make_change: fn(edit Workspace)) {
  make_change(edit workspace)
  settle_locks(edit workspace)
}

// Takes from each lock what a lost input has cost it. Otherwise a new input could get that one's
// id, and its jobs with it. All else stays, for when he puts back a pair, a hold or the limit.
fn settle_locks(edit workspace: Workspace) {
  for edit game in workspace.games {
    if game.is_locked() {
      game.modes = game.modes.map(mode => without_lost_inputs(workspace.player, mode))
    }
  }
}

// What's saved of a lock.
fn without_lost_inputs(player: Player, mode: Mode) -> Mode {
  claim identical(result, Mode { ..mode, lock: result.lock })
  claim result.lock is some(lock) and (lock.has_changed or mode.lock == lock)

  // No pair, hold or limit can change what's saved, so none can spoil it for good.
  claim if has_its_inputs(player, mode) { identical(result, mode) }

  lock = mode.lock else panic("the game is locked")
  var left = on_his_inputs(player, mode, lock)
  if input_in(left, :pause) is none {
    left = with_new_pause_saved(left, locked_layout(player, mode))
  }

  Mode { ..mode, lock: Lock { ..left, has_changed: lock.has_changed or left != lock } }
}

// Whether a mode's lock has Pause, and he still has each joystick and switch that it uses.
spec fn has_its_inputs(player: Player, mode: Mode) -> Bool {
  mode.lock is some(lock)
    and any it in lock.pairings { it.job == :pause }
    and every it in lock.pairings {
      player.inputs.get(it.input) is some(input)
        and mode.action(it.job) is some(action)
        and (input.source == :joystick) == (action.gesture == :steer)
    }
}

// Leaves out each job whose input is gone, or has turned from a switch to a joystick or the
// reverse.
fn on_his_inputs(player: Player, mode: Mode, lock: Lock) -> Lock {
  pairings = lock.pairings.filter(it => {
    player.inputs.get(it.input)?.is_joystick() == (mode.action(it.job)?.gesture == :steer)
  })

  Lock { ..lock, pairings }
}
