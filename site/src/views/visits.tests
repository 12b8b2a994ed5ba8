// Opens the page on a game that a test has made up.
import json
import test_tabs { BrowserTab, open_tab }
import ../game { Game, Mode }
import ../player { LayerLimit, Player }
import ../samples { sample_player }
import ../workspace { Workspace }

pub fn open_game(mode: Mode, layer_limit: LayerLimit = 3) -> BrowserTab {
  open_game_as(Player { ..sample_player(), layer_limit }, mode)
}

pub fn open_game_as(player: Player, mode: Mode) -> BrowserTab {
  open_workspace(Workspace { player, games: [Game { name: "Test", modes: [mode] }] })
}

pub fn open_workspace(workspace: Workspace) -> BrowserTab {
  tab = open_tab("/")
  tab.store(:unsent, "workspace", json.encode(workspace))
  tab
}
