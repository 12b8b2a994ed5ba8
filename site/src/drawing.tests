// Draws workspaces for the tests, and the changes that he might make to them.
import json
import random
import ./fixtures {
  random_long_presser, random_mode, random_ordinary_mode, random_player, three_switch_player,
  with_long_presses,
}
import ./game { Game, Mode }
import ./game_layouts { layouts_of, layouts_without_reasons }
import ./layout { Layout }
import ./locking { apply_change }
import ./pinning { with_pin }
import ./player { Effort, Habit, Input, InputId, Player }
import ./samples { sample_player }
import ./sheet { setting }
import ./workspace { Workspace, read_workspace }

// What he'd be shown after a reload, or from a backup.
pub fn reopened(workspace: Workspace) -> List<Layout> {
  opened = read_workspace(json.encode(workspace)) else panic("it was just saved")
  layouts_of(opened.player, opened.game())
}

// Each setting with its layer and its input's id, which outlasts a new name.
pub fn wiring(workspace: Workspace) -> List<List<Text>> {
  layouts_without_reasons(workspace.player, workspace.game())
    .map(layout => List.filled_by(layout.layer_count, layer => {
      layout.player.inputs.keys()
        .filter_map(id => setting(layout, layer, id).map(words => "{Int(id)} {words}"))
        .join(", ")
    }))
}

// Has one or two modes, and no pins.
pub fn game_without_long_presses(edit rng: random.Rng) -> Workspace {
  is_ordinary = rng.below(2) == 0
  player = if is_ordinary { sample_player() } else { random_player(edit rng, 4 + rng.below(4)) }
  var modes = List<Mode>()
  for _ in 0..1 + rng.below(2) {
    modes.push(if is_ordinary { random_ordinary_mode(edit rng) } else { random_mode(edit rng, 7) })
  }

  Workspace { player, games: [Game { name: "Test", modes }] }
}

// Has up to three modes that about fill his inputs, and no pins.
pub fn game_with_long_presses(edit rng: random.Rng) -> Workspace {
  player = match rng.below(4) {
    0 => with_long_presses(sample_player(), [2, 3, 4][rng.below(3)..].map(id => InputId(id)))
    1 => three_switch_player()
    else => random_long_presser(edit rng)
  }

  var modes = List<Mode>()
  for _ in 0..1 + rng.below(3) {
    modes.push(mode_of_at_most(3 + rng.below(player.inputs.size), edit rng))
  }

  Workspace { player, games: [Game { name: "Test", modes }] }
}

// Two copies of a game in which he may have moved some actions, and ticked some long presses. The
// first is open.
pub fn twin_games(edit rng: random.Rng) -> Workspace {
  var workspace = game_without_long_presses(edit rng)
  for id in workspace.player.inputs.keys() {
    if rng.below(3) == 0 { workspace.player = with_long_presses(workspace.player, [id]) }
  }

  for _ in 0..rng.below(3) { disturb(edit workspace, edit rng) }
  workspace.games.push(Game { ..workspace.game(), name: "Other" })
  workspace
}

// An ordinary mode that's cut down to so many actions. Some of them can't be toggles.
pub fn mode_of_at_most(action_count: Int, edit rng: random.Rng) -> Mode {
  var mode = random_ordinary_mode(edit rng)
  for id in mode.actions.keys() {
    if Int(id) > action_count {
      mode.remove_action(id)
    } else {
      mode.actions[id].may_toggle = rng.below(2) == 0
      mode.actions[id].is_on_every_layer = rng.below(15) == 0
    }
  }

  mode
}

// The changes that may move whatever isn't pinned.
pub type Disturbance = limit | habit | unpin | move

const mostly_moves: List<Disturbance> = [:limit, :habit, :unpin, :move, :move, :move]

// Makes one of these kinds of change, to a job of the open mode.
pub fn disturb(
  edit workspace: Workspace,
  edit rng: random.Rng,
  kinds: [Disturbance] = mostly_moves,
) {
  shown = reopened(workspace)[workspace.mode_index()]
  job = shown.pairings[rng.below(shown.pairings.size)].job
  input = shown.player.inputs.key_at(1 + rng.below(shown.player.inputs.size - 1))
  match kinds[rng.below(kinds.size)] {
    :limit => workspace.player.layer_limit = 1 + rng.below(4)
    :habit => workspace.player.set_habit(shown.mode.name_of(job), input)
    :unpin => workspace.change_mode(mode => mode.unpin(job))
    :move => workspace.change_mode(mode => mode = with_pin(shown, job, input))
  }
}

// Pins a job of the open mode where it is.
pub fn pin_in_place(edit workspace: Workspace, edit rng: random.Rng) {
  shown = reopened(workspace)[workspace.mode_index()]
  pairing = shown.pairings[rng.below(shown.pairings.size)]
  workspace.change_mode(mode => mode = with_pin(shown, pairing.job, pairing.input))
}

pub fn any_input(player: Player, edit rng: random.Rng) -> InputId {
  player.equipment().key_at(rng.below(player.equipment().size))
}

// Makes a change on My inputs that takes nothing away.
pub fn add_something(edit workspace: Workspace, edit rng: random.Rng) {
  player = copy workspace.player
  (id, other) = (any_input(player, edit rng), any_input(player, edit rng))
  (input, is_ticked) = (player.inputs[id], player.long_press_on(id) is not none)
  name = workspace.mode().name_of(workspace.mode().jobs()[rng.below(7)])
  apply_change(edit workspace, it => match rng.below(8) {
    0 => _ = it.player.add_input(Input { name: "New", source: :other })
    1 => it.player.set_combinable(id, other, true)
    2 => _ = it.change_input(id, Input { ..input, can_hold: true }, can_long_press: true)
    3 => {
      changed = Input { ..input, name: "Renamed", effort: Effort.all[rng.below(3)] }
      _ = it.change_input(id, changed, can_long_press: is_ticked)
    }
    4 => it.player.layer_limit = 4
    5 => it.player.forget_habit(name)
    6 => it.change_habit(name, Habit { name: "Pause", input: id })
    else => it.player.set_habit(name, id)
  })
}

pub fn take_something(edit workspace: Workspace, edit rng: random.Rng) {
  player = copy workspace.player
  (id, other) = (any_input(player, edit rng), any_input(player, edit rng))
  taps_only = Input { ..player.inputs[id], can_hold: false }
  apply_change(edit workspace, it => match rng.below(6) {
    0 => if player.equipment().size > 1 { it.remove_input(id) }
    1 => it.player.set_combinable(id, other, false)
    2 => _ = it.change_input(id, taps_only, can_long_press: false)
    3 => _ = it.change_input(id, Input { name: "Stick", source: :joystick }, can_long_press: false)
    4 => it.untick_long_press(id)
    else => it.player.layer_limit = 1 + rng.below(2)
  })
}

pub fn take_or_add_something(edit workspace: Workspace, edit rng: random.Rng) {
  if rng.below(3) == 0 {
    add_something(edit workspace, edit rng)
  } else {
    take_something(edit workspace, edit rng)
  }
}

// Turns a pair or a hold on or off, or changes the limit. No long press goes with it.
pub fn click_astray(edit workspace: Workspace, edit rng: random.Rng) {
  player = copy workspace.player
  (id, other) = (any_input(player, edit rng), any_input(player, edit rng))
  input = player.inputs[id]
  apply_change(edit workspace, it => match rng.below(4) {
    0 => it.player.layer_limit = 1 + rng.below(4)
    1 if not input.is_joystick() and player.long_press_on(id) is none => {
      _ = it.change_input(
        id,
        Input { ..input, can_hold: not input.can_hold },
        can_long_press: false,
      )
    }
    else => it.player.set_combinable(id, other, not player.can_combine(id, other))
  })
}
