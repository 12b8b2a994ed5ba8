// Everything that the page remembers.
import json { Json }
import ./game { Game, Job, Mode }
import ./names { is_same_name }
import ./player { Habit, Input, InputId, LongPressTime, Player }
import ./samples { sample_games, sample_player }

// Which game and mode are open is kept here too, so that Undo shows the place that it changes.
pub data Workspace {
  player: Player,
  games: List<Game>,
  chosen_game: Size = 0,
  chosen_mode: Size = 0,
  // This isn't part of the player, so that no layout can depend on it.
  long_press_time: LongPressTime = :one_second,
} where not games.is_empty()

pub Workspace is Json

// Reads saved work or a backup, which may have been written while stale pins were still kept.
pub fn read_workspace(text: Str) -> Workspace? {
  var workspace = try json.try_decode<Workspace>(text)
  _ = workspace.drop_stale_pins()
  workspace
}

pub fn Workspace.sample() -> Workspace {
  Workspace { player: sample_player(), games: sample_games() }
}

pub fn Workspace.empty() -> Workspace {
  Workspace { player: Player {}, games: [blank_game("My game")] }
}

fn blank_game(name: Str) -> Game { Game { name, modes: [Mode { name: "Playing" }] } }

pub fn Workspace.is_sample(self) -> Bool { @has_same_work(Workspace.sample()) }

// Whether the two differ at most in which game and mode are open.
pub fn Workspace.has_same_work(self, other: Workspace) -> Bool {
  @player == other.player and @games == other.games and @long_press_time == other.long_press_time
}

// If the chosen game or mode is past the end, as it may be after a removal, the last one is open.
pub fn Workspace.game_index(self) -> Size { min(@chosen_game, @games.size - 1) }

pub fn Workspace.mode_index(self) -> Size { min(@chosen_mode, @game().modes.size - 1) }

pub fn Workspace.game(self) -> edit Game { @games[@game_index()] }

pub fn Workspace.mode(self) -> read Mode { @game().modes[@mode_index()] }

pub fn Workspace.change_mode(edit self, make_change: fn(edit Mode)) {
  require not @game().is_locked()

  var mode: Mode = copy @mode()
  make_change(edit mode)
  index = @mode_index()
  @game().modes[index] = mode
}

pub fn Workspace.open_game(edit self, index: Size) {
  @chosen_game = index
  @chosen_mode = 0
}

pub fn Workspace.add_game(edit self, name: Str) {
  @games.push(blank_game(name))
  @open_game(@games.size - 1)
}

pub fn Workspace.remove_game(edit self) {
  require @games.size > 1

  index = @game_index()
  _ = @games.remove(index)
  @open_game(0)
}

pub fn Workspace.add_mode(edit self, mode: Mode) {
  require not @game().is_locked()

  @game().modes.push(mode)
  @chosen_mode = @game().modes.size - 1
}

pub fn Workspace.remove_mode(edit self) {
  require @game().modes.size > 1 and not @game().is_locked()

  index = @mode_index()
  _ = @game().modes.remove(index)
}

// Returns those of Pause and Next layer that lost a pin, in any game, because it's now a joystick.
pub fn Workspace.change_input(
  edit self,
  id: InputId,
  input: Input,
  can_long_press: Bool,
) -> List<Job> {
  had = @player.long_press_on(id)
  @player.set_input(id, input, can_long_press)
  if had is some(long) and not @player.inputs.has(long) { @unpin_from(long) }
  @drop_stale_pins()
}

pub fn Workspace.untick_long_press(edit self, switch: InputId) {
  @remove_input(@player.long_press_on(switch) else return)
}

fn Workspace.drop_stale_pins(edit self) -> List<Job> {
  var unpinned = List<Job>()
  for edit game in @games {
    for edit mode in game.modes {
      for job in mode.stale_pins(@player) {
        mode.unpin(job)
        if not unpinned.has(job) { unpinned.push(job) }
      }
    }
  }

  unpinned
}

// The input's pins go too, in every game, or they'd hold to the next input that gets its id.
pub fn Workspace.remove_input(edit self, id: InputId) {
  if @player.long_press_on(id) is some(long) { @unpin_from(long) }
  @unpin_from(id)
  @player.remove_input(id)
}

fn Workspace.unpin_from(edit self, id: InputId) {
  for edit game in @games {
    for edit mode in game.modes {
      for job, _ in mode.pins.filter((_, input) => input == id) { mode.unpin(job) }
    }
  }
}

// Actions that feel like the habit know it by its name, so they learn the new one, in every game.
pub fn Workspace.change_habit(edit self, old_name: Str, habit: Habit) {
  if habit.name != old_name { @player.forget_habit(old_name) }
  @player.set_habit(habit.name, habit.input)
  for edit game in @games {
    for edit mode in game.modes {
      for id, _ in mode.actions.filter((_, it) => is_same_name(it.feels_like, old_name)) {
        mode.actions[id].feels_like = habit.name
      }
    }
  }
}
