// Draws workspaces for the tests, and the changes that he might make to them.
import json
import random
import ./fixtures {
  random_long_presser, random_mode, random_ordinary_mode, random_player, three_switch_player,
  with_long_presses,
}
import ./game { Game, Mode }
import ./layout { Layout }
import ./locking { layouts_of }
import ./pinning { with_pin }
import ./player { InputId }
import ./samples { sample_player }
import ./workspace { Workspace, read_workspace }

// What he'd be shown after a reload, or from a backup.
pub fn reopened(workspace: Workspace) -> List<Layout> {
  opened = read_workspace(json.encode(workspace)) else panic("it was just saved")
  layouts_of(opened.player, opened.game())
}

// Has one or two modes, and no pins.
pub fn game_without_long_presses(edit rng: random.Rng) -> Workspace {
  is_ordinary = rng.below(2) == 0
  player = if is_ordinary { sample_player() } else { random_player(edit rng, 4 + rng.below(4)) }
  var modes = List<Mode>()
  for _ in 0..1 + rng.below(2) {
    modes.push(if is_ordinary { random_ordinary_mode(edit rng) } else { random_mode(edit rng, 7) })
  }

  Workspace { player, games: [Game { name: "Test", modes }] }
}

// Has up to three modes that about fill his inputs, and no pins.
pub fn game_with_long_presses(edit rng: random.Rng) -> Workspace {
  player = match rng.below(4) {
    0 => with_long_presses(sample_player(), [2, 3, 4][rng.below(3)..].map(id => InputId(id)))
    1 => three_switch_player()
    else => random_long_presser(edit rng)
  }

  var modes = List<Mode>()
  for _ in 0..1 + rng.below(3) {
    modes.push(mode_of_at_most(3 + rng.below(player.inputs.size), edit rng))
  }

  Workspace { player, games: [Game { name: "Test", modes }] }
}

// Two copies of a game in which he may have moved some actions, and ticked some long presses. The
// first is open.
pub fn twin_games(edit rng: random.Rng) -> Workspace {
  var workspace = game_without_long_presses(edit rng)
  for id in workspace.player.inputs.keys() {
    if rng.below(3) == 0 { workspace.player = with_long_presses(workspace.player, [id]) }
  }

  for _ in 0..rng.below(3) { disturb(edit workspace, edit rng) }
  workspace.games.push(Game { ..workspace.game(), name: "Other" })
  workspace
}

// An ordinary mode that's cut down to so many actions. Some of them can't be toggles.
pub fn mode_of_at_most(action_count: Int, edit rng: random.Rng) -> Mode {
  var mode = random_ordinary_mode(edit rng)
  for id in mode.actions.keys() {
    if Int(id) > action_count {
      mode.remove_action(id)
    } else {
      mode.actions[id].may_toggle = rng.below(2) == 0
      mode.actions[id].is_on_every_layer = rng.below(15) == 0
    }
  }

  mode
}

// The changes that may move whatever isn't pinned.
pub type Disturbance = limit | habit | unpin | move

const mostly_moves: List<Disturbance> = [:limit, :habit, :unpin, :move, :move, :move]

// Makes one of these kinds of change, to a job of the open mode.
pub fn disturb(
  edit workspace: Workspace,
  edit rng: random.Rng,
  kinds: [Disturbance] = mostly_moves,
) {
  shown = reopened(workspace)[workspace.mode_index()]
  job = shown.pairings[rng.below(shown.pairings.size)].job
  input = shown.player.inputs.key_at(1 + rng.below(shown.player.inputs.size - 1))
  match kinds[rng.below(kinds.size)] {
    :limit => workspace.player.layer_limit = 1 + rng.below(4)
    :habit => workspace.player.set_habit(shown.mode.name_of(job), input)
    :unpin => workspace.change_mode(mode => mode.unpin(job))
    :move => workspace.change_mode(mode => mode = with_pin(shown, job, input))
  }
}

// Pins a job of the open mode where it is.
pub fn pin_in_place(edit workspace: Workspace, edit rng: random.Rng) {
  shown = reopened(workspace)[workspace.mode_index()]
  pairing = shown.pairings[rng.below(shown.pairings.size)]
  workspace.change_mode(mode => mode = with_pin(shown, pairing.job, pairing.input))
}
