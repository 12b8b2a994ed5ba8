// Steps that the tests of several screens take.
import json
import test_tabs { BrowserTab, css, open_tab }
import ../game { Game, Mode }
import ../player { LayerLimit, Player }
import ../samples { sample_player }
import ../workspace { Workspace }

pub fn click_all(tab: BrowserTab, buttons: [Str]) {
  for button in buttons { tab.click(button) }
}

// Opens the page on a game that a test has made up.
pub fn open_game(mode: Mode, layer_limit: LayerLimit = 3) -> BrowserTab {
  open_game_as(Player { ..sample_player(), layer_limit }, mode)
}

pub fn open_game_as(player: Player, mode: Mode) -> BrowserTab {
  open_workspace(Workspace { player, games: [Game { name: "Test", modes: [mode] }] })
}

pub fn open_workspace(workspace: Workspace) -> BrowserTab {
  tab = open_tab("/")
  tab.store(:unsent, "workspace", json.encode(workspace))
  tab
}

// Goes to the setup sheet, and returns the file that "Save as text" gives.
pub fn saved_sheet(tab: BrowserTab) -> Text {
  click_all(tab, ["Setup sheet", "Save as text"])
  last_download(tab)
}

pub fn saved_backup(tab: BrowserTab) -> Text {
  tab.click("Save a backup")
  last_download(tab)
}

fn last_download(tab: BrowserTab) -> Text {
  tab.downloads().last()?.text() else panic("it was just saved")
}

// Gives a file to "Open a backup". If he has work of his own, the page then asks to replace it.
pub fn choose_backup(tab: BrowserTab, backup: [u8]) {
  tab.add_file("mine.json", "application/json", backup)
  tab.type(css("input[type=file]"), "mine.json")
}

// Returns a tab in another browser, to which he has carried a backup.
pub fn carried_away(home: BrowserTab) -> BrowserTab {
  backup = saved_backup(home)
  away = open_tab("/", browser: "laptop")
  choose_backup(away, backup)
  away
}
