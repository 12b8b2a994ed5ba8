// Draws workspaces for the tests, and the changes that he might make to them.
import json
import random
import ./fixtures { random_mode, random_ordinary_mode, random_player }
import ./game { Game, Mode }
import ./layout { Layout }
import ./locking { layouts_of }
import ./pinning { with_pin }
import ./samples { sample_player }
import ./workspace { Workspace, read_workspace }

pub fn random_workspace(edit rng: random.Rng) -> Workspace {
  is_ordinary = rng.below(2) == 0
  player = if is_ordinary { sample_player() } else { random_player(edit rng, 4 + rng.below(4)) }
  var modes = List<Mode>()
  for _ in 0..1 + rng.below(2) {
    modes.push(if is_ordinary { random_ordinary_mode(edit rng) } else { random_mode(edit rng, 7) })
  }

  Workspace { player, games: [Game { name: "Test", modes }] }
}

// What he'd be shown after a reload, or from a backup.
pub fn reopened(workspace: Workspace) -> List<Layout> {
  opened = read_workspace(json.encode(workspace)) else panic("it was just saved")
  layouts_of(opened.player, opened.game())
}

// Makes one of the changes that may move whatever isn't pinned.
pub fn disturb(edit workspace: Workspace, shown: Layout, edit rng: random.Rng) {
  job = shown.pairings[rng.below(shown.pairings.size)].job
  input = shown.player.inputs.key_at(1 + rng.below(shown.player.inputs.size - 1))
  match rng.below(6) {
    0 => workspace.player.layer_limit = 1 + rng.below(4)
    1 => workspace.player.set_habit(shown.mode.name_of(job), input)
    2 => workspace.change_mode(mode => mode.unpin(job))
    else => workspace.change_mode(mode => mode = with_pin(shown, job, input))
  }
}
