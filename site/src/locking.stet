// Locks and unlocks a game. A lock keeps its layouts, as far as he can still play them.
import ./fit { may_use, sets_off }
import ./game { Action, Game, Job, Lock, Mode }
import ./game_layouts { adds_only_reasons, layouts_of, layouts_without_reasons }
import ./layout { Layout, Pairing, has_no_layer_without_a_switch, places_nothing }
import ./needs { importance_of }
import ./planner { has_pause_if_he_has_a_switch, is_for, only_a_stale_pin_costs_pause }
import ./player { Input, InputId, Player }
import ./workspace { Workspace }

part locking/giving_way
part locking/moving_pause
part proofs/locking

// Locks the open game as he sees it.
pub fn lock_game(edit workspace: Workspace) {
  claim workspace.game().is_locked() and differs_only_in_its_locks(workspace, old workspace)

  workspace.game() = locked(workspace.player, workspace.game())
}

pub fn unlock_game(edit workspace: Workspace) {
  claim every mode in workspace.game().modes { mode.lock is none }
  claim differs_only_in_its_locks(workspace, old workspace)

  workspace.game() = unlocked(workspace.game())
}

// Neither he nor any other game has changed, and nor has anything else in the open one.
spec fn differs_only_in_its_locks(now: Workspace, was: Workspace) -> Bool {
  identical(now, Workspace { ..was, games: was.games.with_item_at(was.game_index(), now.game()) })
    and now.game().name == was.game().name
    and now.game().modes.size == was.game().modes.size
    and every at, mode in now.game().modes {
      identical(mode, Mode { ..was.game().modes[at], lock: mode.lock })
    }
}

fn locked(player: Player, game: Game) -> Game {
  claim result.name == game.name and result.modes.size == game.modes.size
  claim layouts_without_reasons(player, game) returns _ and every at, mode in result.modes {
    has_the_lock_of(mode, game.modes[at], layouts_without_reasons(player, game)[at])
  }

  layouts = layouts_without_reasons(player, game)
  modes = List.filled_by(layouts.size, at => Mode { ..game.modes[at], lock: lock_of(layouts[at]) })
  Game { ..game, modes }
}

pub fn unlocked(game: Game) -> Game {
  Game { ..game, modes: game.modes.map(mode => Mode { ..mode, lock: none }) }
}

fn lock_of(layout: Layout) -> Lock {
  claim is_lock_of(result, layout)

  Lock { layer_count: layout.layer_count, pairings: layout.pairings, toggles: layout.toggles() }
}

// Locking changes no pairing, layer or toggle in any mode.
pub proof fn locking_moves_nothing(player: Player, game: Game, at: Int) {
  require 0 <= at < game.modes.size

  claim if layouts_of(player, game) returns before
      and locked(player, game) returns kept
      and layouts_of(player, kept) returns after {
    stays_put(after[at], before[at])
  }

  if layouts_of(player, game) returns before
      and locked(player, game) returns kept
      and layouts_of(player, kept) returns after {
    prove layouts_without_reasons(player, game) returns _
    spec shown = layouts_without_reasons(player, game)[at]
    prove stays_put(before[at], shown)
    if shown.layer_count > 0 {
      locks_as_shown(player, game.modes[at], shown, kept.modes[at])
      a_locked_mode_stays_put(shown, player, kept, at)
    } else {
      has_no_layer_without_a_switch(after[at])
      places_nothing(shown)
      places_nothing(after[at])
    }
  }
}

// Nor does anything that he does later, so long as it takes nothing away. `shown` is the layout
// that was locked, and `player` may have any habits, names and efforts.
pub proof fn a_locked_mode_stays_put(shown: Layout, player: Player, game: Game, at: Int) {
  require game.is_locked() and 0 <= at < game.modes.size
  require is_locked_as(game.modes[at].without_stale_pins(player), shown)
  require shown.layer_count > 0 and has_lost_nothing(player, shown.player)

  claim if layouts_of(player, game) returns after { stays_put(after[at], shown) }

  if layouts_of(player, game) returns after {
    prove adds_only_reasons(after[at], player, game, at)
    keeps_what_was_locked(shown, player, game.modes[at])
  }
}

spec fn stays_put(now: Layout, was: Layout) -> Bool {
  now.pairings == was.pairings
    and now.layer_count == was.layer_count
    and every it in was.pairings { now.is_toggle(it.job) == was.is_toggle(it.job) }
}

// A habit that's renamed changes what the actions feel like.
spec fn is_locked_as(mode: Mode, shown: Layout) -> Bool {
  mode.lock is some(lock)
    and is_lock_of(lock, shown)
    and every job: Job { mode.pins.get(job) == shown.mode.pins.get(job) }
    and identical(mode.combinations, shown.mode.combinations)
    and every id, was in shown.mode.actions {
      mode.actions.get(id) is some(now) and now == Action { ..was, feels_like: now.feels_like }
    }
}

spec fn is_lock_of(lock: Lock, shown: Layout) -> Bool {
  lock.layer_count == shown.layer_count
    and identical(lock.pairings, shown.pairings)
    and every it in shown.pairings { lock.toggles.has(it.job) == shown.is_toggle(it.job) }
}

spec fn has_lost_nothing(now: Player, was: Player) -> Bool {
  now.layer_limit >= was.layer_limit
    and every pair in was.pairs { now.pairs.has(pair) or now.pairs.has((pair.1, pair.0)) }
    and every id, had in was.inputs {
      now.inputs.get(id) is some(has)
        and (has.source == :joystick) == (had.source == :joystick)
        and (has.can_hold or not had.can_hold)
        and has.long_press_of == had.long_press_of
    }
}
