// The page's state. The layouts are proposed again whenever anything changes, and only one that he
// has adopted or locked is saved.
import storage
import extra/undo
import ./game { Mode }
import ./game_layouts { layouts_of }
import ./locking { apply_change }
import ./player { Player }
import ./workspace { Workspace, read_workspace }

pub const workspace_key = "workspace"

live saved = storage.slot(
  workspace_key,
  Workspace.sample(),
  from_text: read_workspace,
  area: :unsent,
  on.outside_change: hear_other_tab(),
)

var history = undo.History<Workspace>.new(max_steps: 200)

// The workspace as the history last saw it. Opening another game or mode isn't a step.
var last_step = Workspace.sample()

// The screen starts over when this changes, since a dialog may be about something that has gone.
pub var outside_changes = 0

pub live is_unreadable = @saved.is_unreadable
pub live can_undo = @history.can_undo()
pub live can_redo = @history.can_redo()

pub live workspace = @saved.value
pub live player = @workspace.player
pub live game = @workspace.game()
pub live is_locked = @game.is_locked()
pub live mode = @workspace.mode()
pub live layouts = layouts_of(@player, @game)
pub live layout = @layouts[@workspace.mode_index()]

pub fn open_game(index: Size) { @saved.change(it => it.open_game(index)) }

pub fn open_mode(index: Size) { @saved.change(it => it.chosen_mode = index) }

// Makes a change as one step of Undo, and saves it.
pub fn change(make_change: fn(edit Workspace)) {
  @last_step = @workspace
  @history.change(edit @last_step, it => apply_change(edit it, make_change))
  @saved.set(@last_step)
}

pub fn change_player(make_change: fn(edit Player)) { change(it => make_change(edit it.player)) }

pub fn change_mode(make_change: fn(edit Mode)) { change(it => it.change_mode(make_change)) }

// Saves what's on the screen in place of a text that can't be read, and keeps no copy of that.
pub fn save_afresh() {
  shown = copy @workspace
  _ = Storage.set(:unsent, workspace_key, none)
  @saved.set(shown)
}

pub fn undo_change() {
  if @history.undo(edit @last_step) { @saved.set(@last_step) }
}

// Opens the game and the mode where the change was made.
pub fn redo_change() {
  (chosen_game, chosen_mode) = (@last_step.chosen_game, @last_step.chosen_mode)
  if @history.redo(edit @last_step) {
    @saved.set(Workspace { ..@last_step, chosen_game, chosen_mode })
  }
}

fn hear_other_tab() {
  // Undo would erase the other tab's work, unless all that it did was to open another game or mode.
  if not @workspace.has_same_work(@last_step) { @history.clear() }
  @outside_changes += 1
}
