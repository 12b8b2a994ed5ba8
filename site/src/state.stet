// The page's state. The layouts aren't saved, but proposed again whenever anything changes.
import storage
import ./planner { propose_all }
import ./workspace { Workspace }

live saved = storage.slot("workspace", Workspace.sample(), area: :unsent)

pub live workspace = @saved.value
pub live player = @workspace.player
pub live game = @workspace.game()
pub live mode = @workspace.mode()
pub live layouts = propose_all(@player, @game)
pub live layout = @layouts[@workspace.mode_index()]

pub fn open_game(index: Size) { @saved.change(it => it.open_game(index)) }

pub fn open_mode(index: Size) { @saved.change(it => it.chosen_mode = index) }
