// Keeps a locked game's layouts as they were, as far as he can still play them.
import ./fit { may_use, sets_off }
import ./game { Action, Game, Job, Lock, Mode }
import ./game_layouts { adds_only_reasons, layouts_of, layouts_without_reasons }
import ./layout { Layout, Pairing, has_no_layer_without_a_switch, places_nothing }
import ./needs { importance_of }
import ./planner { has_pause_if_he_has_a_switch, is_for, only_a_stale_pin_costs_pause }
import ./player { Input, InputId, Player }
import ./workspace { Workspace }

part proofs/locking

// Locks the open game as he sees it.
pub fn lock_game(edit workspace: Workspace) {
  claim workspace.game().is_locked() and differs_only_in_its_locks(workspace, old workspace)

  workspace.game() = locked(workspace.player, workspace.game())
}

pub fn unlock_game(edit workspace: Workspace) {
  claim every mode in workspace.game().modes { mode.lock is none }
  claim differs_only_in_its_locks(workspace, old workspace)

  workspace.game() = unlocked(workspace.game())
}

// Neither he nor any other game has changed, and nor has anything else in the open one.
spec fn differs_only_in_its_locks(now: Workspace, was: Workspace) -> Bool {
  identical(now, Workspace { ..was, games: was.games.with_item_at(was.game_index(), now.game()) })
    and now.game().name == was.game().name
    and now.game().modes.size == was.game().modes.size
    and every at, mode in now.game().modes {
      identical(mode, Mode { ..was.game().modes[at], lock: mode.lock })
    }
}

fn locked(player: Player, game: Game) -> Game {
  claim result.name == game.name and result.modes.size == game.modes.size
  claim layouts_without_reasons(player, game) returns _ and every at, mode in result.modes {
    has_the_lock_of(mode, game.modes[at], layouts_without_reasons(player, game)[at])
  }

  layouts = layouts_without_reasons(player, game)
  modes = List.filled_by(layouts.size, at => Mode { ..game.modes[at], lock: lock_of(layouts[at]) })
  Game { ..game, modes }
}

pub fn unlocked(game: Game) -> Game {
  Game { ..game, modes: game.modes.map(mode => Mode { ..mode, lock: none }) }
}

fn lock_of(layout: Layout) -> Lock {
  claim is_lock_of(result, layout)

  Lock { layer_count: layout.layer_count, pairings: layout.pairings, toggles: layout.toggles() }
}

// Every change that he makes goes through here, so that no lock is left with an input that's gone.
pub fn apply_change(edit workspace: Workspace, make_change: fn(edit Workspace)) {
  make_change(edit workspace)
  settle_locks(edit workspace)
}

// Takes from each lock what a lost input has cost it. Otherwise a new input could get that one's
// id, and its jobs with it. All else stays, for when he puts back a pair, a hold or the limit.
fn settle_locks(edit workspace: Workspace) {
  for edit game in workspace.games {
    if game.is_locked() {
      game.modes = game.modes.map(mode => settled(workspace.player, mode))
    }
  }
}

fn settled(player: Player, mode: Mode) -> Mode {
  claim identical(result, Mode { ..mode, lock: result.lock })
  claim result.lock is some(lock) and (lock.has_changed or mode.lock == lock)

  // No pair, hold or limit can change what's saved, so none can spoil it for good.
  claim if has_its_inputs(player, mode) { identical(result, mode) }

  lock = mode.lock else panic("the game is locked")
  var left = on_his_inputs(player, mode, lock)
  if input_in(left, :pause) is none { left = with_new_pause(left, locked_layout(player, mode)) }
  Mode { ..mode, lock: Lock { ..left, has_changed: lock.has_changed or left != lock } }
}

// Whether a mode's lock has Pause, and he still has each joystick and switch that it uses.
spec fn has_its_inputs(player: Player, mode: Mode) -> Bool {
  mode.lock is some(lock)
    and any it in lock.pairings { it.job == :pause }
    and every it in lock.pairings {
      player.inputs.get(it.input) is some(input)
        and mode.action(it.job) is some(action)
        and (input.source == :joystick) == (action.gesture == :steer)
    }
}

// Leaves out each job whose input is gone, or has turned from a switch to a joystick or the
// reverse.
fn on_his_inputs(player: Player, mode: Mode, lock: Lock) -> Lock {
  pairings = lock.pairings.filter(it => {
    player.inputs.get(it.input)?.is_joystick() == (mode.action(it.job)?.gesture == :steer)
  })

  Lock { ..lock, pairings }
}

// Saves the input that Pause has taken, and what that cost, so that nothing he adds moves it again.
// A job that he can't do just now hasn't been lost to Pause, and stays.
fn with_new_pause(take lock: Lock, shown: Layout) -> Lock {
  pause = shown.pairing_of(:pause) else return lock
  possible = with_room_for_pause(shown.player, shown.mode, lock)
  for job in jobs_against_pause(shown.player, shown.mode, lock, pause.input) {
    if shown.is_toggle(job) {
      lock.toggles.push(job)
    } else if possible.pairing_of(job) is not none {
      lock.pairings.retain(it => it.job != job)
    }
  }

  lock.pairings.insert(0, pause)
  lock
}

// The rules on Layout outrank a lock, so this is all that's left of it that keeps them.
pub fn locked_layout(player: Player, entered: Mode) -> Layout {
  claim identical(result.player, player)
    and identical(result.mode, entered.without_stale_pins(player))
  claim has_pause_if_he_has_a_switch(result)

  lock = entered.lock else panic("the game is locked")
  mode = entered.without_stale_pins(player)
  layout = Layout.restored(player, mode, lock.layer_count, lock.pairings)
    else salvaged(player, mode, on_his_inputs(player, mode, lock))
  proof only_a_stale_pin_costs_pause(layout)
  layout
}

fn salvaged(player: Player, mode: Mode, lock: Lock) -> Layout {
  claim identical(result.player, player) and identical(result.mode, mode)

  own = input_in(lock, :pause)
  if own is some(input)
      and jobs_against_pause(player, mode, lock, input).is_empty()
      and remains(player, mode, lock, input) is some(rest) {
    return rest
  }

  // Pause is placed whenever he has a switch, so it takes the one that costs least. In a tie it
  // stays where it is, or else keeps out of the way of what he may yet put back.
  possible = with_room_for_pause(player, mode, lock)
  choices = player.inputs.keys().filter_map(input => remains(player, mode, lock, input))
  choices.min_by(it => {
    input = it.pairing_of(:pause)?.input else panic("it was made with Pause")
    is_in_the_way = not jobs_against_pause(player, mode, lock, input).is_empty()
    (cost_of_pause(it, possible), input != own, is_in_the_way)
  }) else Layout.bare(player, mode)
}

// The jobs that a lock would lose with Pause on this input, or that he could then no longer hold.
fn jobs_against_pause(player: Player, mode: Mode, lock: Lock, input: InputId) -> List<Job> {
  against = lock.pairings.filter(it => {
    is_held = mode.action(it.job)?.gesture == :hold and not lock.toggles.has(it.job)
    it.job != :pause and (it.input == input or (is_held and it.input == player.switch_of(input)))
  })

  against.map(it => it.job)
}

// What he could do of a lock if he had one more switch, just for Pause.
fn with_room_for_pause(player: Player, mode: Mode, lock: Lock) -> Layout {
  var roomy = player
  spare = roomy.add_input(Input { name: "Spare", source: :other })
  remains(roomy, mode, lock, spare) else Layout.bare(player, mode)
}

// Actions count first, then layers, and then the holds that become toggles.
fn cost_of_pause(layout: Layout, possible: Layout) -> (Int, Int, Int) {
  lost = layout.unplaced().filter(job => possible.pairing_of(job) is not none)
  (
    lost.sum(job => importance_of(layout.mode, job)),
    possible.layer_count - layout.layer_count,
    layout.toggles().count(job => not possible.is_toggle(job)),
  )
}

// What he can still do of a lock, with Pause on this input. It's none if Pause can't use that.
fn remains(player: Player, mode: Mode, lock: Lock, pause: InputId) -> Layout? {
  claim if result is some(made) {
    identical(made.player, player) and identical(made.mode, mode)
  }

  layer_count = min(lock.layer_count, player.layer_limit)
  layered = match input_in(lock, :next_layer) {
    some(next) => Layout.layered(player, mode, layer_count, pause, next)
    none => none
  }

  var layout = layered else try Layout.single(player, mode, pause)

  // The layout refuses what would break a rule, so the most important actions go in first.
  for job in mode.jobs().sorted_by(job => -importance_of(mode, job)) {
    was = lock.pairings.first_where(it => it.job == job) else continue
    layers = was.layers.filter(layer => layer < layout.layer_count)
    _ = layout.add(Pairing { ..was, layers })
  }

  layout
}

fn input_in(lock: Lock, job: Job) -> InputId? {
  lock.pairings.first_where(it => it.job == job)?.input
}

// Locking changes no pairing, layer or toggle in any mode.
pub proof fn locking_moves_nothing(player: Player, game: Game, at: Int) {
  require 0 <= at < game.modes.size

  claim if layouts_of(player, game) returns before
      and locked(player, game) returns kept
      and layouts_of(player, kept) returns after {
    stays_put(after[at], before[at])
  }

  if layouts_of(player, game) returns before
      and locked(player, game) returns kept
      and layouts_of(player, kept) returns after {
    prove layouts_without_reasons(player, game) returns _
    spec shown = layouts_without_reasons(player, game)[at]
    prove stays_put(before[at], shown)
    if shown.layer_count > 0 {
      locks_as_shown(player, game.modes[at], shown, kept.modes[at])
      a_locked_mode_stays_put(shown, player, kept, at)
    } else {
      has_no_layer_without_a_switch(after[at])
      places_nothing(shown)
      places_nothing(after[at])
    }
  }
}

// Nor does anything that he does later, so long as it takes nothing away. `shown` is the layout
// that was locked, and `player` may have any habits, names and efforts.
pub proof fn a_locked_mode_stays_put(shown: Layout, player: Player, game: Game, at: Int) {
  require game.is_locked() and 0 <= at < game.modes.size
  require is_locked_as(game.modes[at].without_stale_pins(player), shown)
  require shown.layer_count > 0 and has_lost_nothing(player, shown.player)

  claim if layouts_of(player, game) returns after { stays_put(after[at], shown) }

  if layouts_of(player, game) returns after {
    prove adds_only_reasons(after[at], player, game, at)
    keeps_what_was_locked(shown, player, game.modes[at])
  }
}

spec fn stays_put(now: Layout, was: Layout) -> Bool {
  now.pairings == was.pairings
    and now.layer_count == was.layer_count
    and every it in was.pairings { now.is_toggle(it.job) == was.is_toggle(it.job) }
}

// A habit that's renamed changes what the actions feel like.
spec fn is_locked_as(mode: Mode, shown: Layout) -> Bool {
  mode.lock is some(lock)
    and is_lock_of(lock, shown)
    and every job: Job { mode.pins.get(job) == shown.mode.pins.get(job) }
    and identical(mode.combinations, shown.mode.combinations)
    and every id, was in shown.mode.actions {
      mode.actions.get(id) is some(now) and now == Action { ..was, feels_like: now.feels_like }
    }
}

spec fn is_lock_of(lock: Lock, shown: Layout) -> Bool {
  lock.layer_count == shown.layer_count
    and identical(lock.pairings, shown.pairings)
    and every it in shown.pairings { lock.toggles.has(it.job) == shown.is_toggle(it.job) }
}

spec fn has_lost_nothing(now: Player, was: Player) -> Bool {
  now.layer_limit >= was.layer_limit
    and every pair in was.pairs { now.pairs.has(pair) or now.pairs.has((pair.1, pair.0)) }
    and every id, had in was.inputs {
      now.inputs.get(id) is some(has)
        and (has.source == :joystick) == (had.source == :joystick)
        and (has.can_hold or not had.can_hold)
        and has.long_press_of == had.long_press_of
    }
}
