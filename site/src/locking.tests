import random
import ./adopting { with_usual }
import ./drawing {
  add_something, any_input, click_astray, reopened, take_or_add_something, take_something,
  twin_games, wiring,
}
import ./fixtures { locked_example, unplaced_names, with_long_presses }
import ./game { Job }
import ./player { Input }
import ./reasons { why_unplaced }
import ./sheet { setting, sheet_text }

const soft_puff = InputId(2)
const soft_sip = InputId(3)
const head = InputId(4)
const hard_puff = InputId(5)
const side_sip = InputId(7)
const side_puff = InputId(8)

// What the adapter is set to on each layer.
fn settings(layout: Layout) -> List<Text> {
  List.filled_by(layout.layer_count, layer => {
    layout.player.inputs.keys().filter_map(id => setting(layout, layer, id)).join(", ")
  })
}

fn on_foot(workspace: Workspace) -> List<Text> { settings(reopened(workspace)[0]) }

fn add_switch(edit workspace: Workspace, name: Str) {
  apply_change(edit workspace, it => _ = it.player.add_input(Input { name, source: :other }))
}

// It's left with no long press.
fn replace_input(edit workspace: Workspace, id: InputId, input: Input) {
  apply_change(edit workspace, it => _ = it.change_input(id, input, can_long_press: false))
}

fn shown(workspace: Workspace) -> List<Layout> {
  layouts_without_reasons(workspace.player, workspace.game())
}

const as_set_up: List<Text> = [
  "Move, Attack, Jump, Lock on (hold), Sprint (toggle), Use, Go to Layer 2, Pause",
  "Move, Sneak (hold), Heal, Map, Sprint (toggle), Use, Go to Main layer, Pause",
]

test "locking moves nothing, and unlocking at once leaves all as it was" {
  var workspace = locked_example()
  expect workspace.games.map(it => it.is_locked()) == [true, false]
  expect reopened(workspace).map(settings) == reopened(Workspace.sample()).map(settings)
  expect on_foot(workspace) == as_set_up
  apply_change(edit workspace, unlock_game)
  expect workspace == Workspace.sample()
}

test "a locked mode stays put through changes that move it once it's unlocked" {
  var workspace = locked_example()
  apply_change(edit workspace, it => match each(0..4) {
    0 => it.player.set_habit("Jump", head)
    1 => it.player = with_long_presses(it.player, [soft_sip, head])
    2 => it.player.inputs[hard_puff].can_hold = true
    else => _ = it.player.add_input(Input { name: "Cheek", source: :other })
  })

  expect on_foot(workspace) == as_set_up
  apply_change(edit workspace, unlock_game)
  expect on_foot(workspace) != as_set_up
}

test "a pair that he unticks costs a locked mode the less important action, and no more" {
  var workspace = locked_example()
  apply_change(edit workspace, it => it.player.set_combinable(head, soft_puff, false))
  expect on_foot(workspace)
    == ["Move, Attack, Jump, Sprint (toggle), Use, Go to Layer 2, Pause", as_set_up[1]]
}

test "a hold that he can no longer do becomes a toggle" {
  var workspace = locked_example()
  apply_change(edit workspace, it => it.player.inputs[head].can_hold = false)
  expect on_foot(workspace) == [as_set_up[0].replace("(hold)", "(toggle)"), as_set_up[1]]
}

test "with a lower limit, or no input for Next layer, a locked mode keeps its main layer" {
  var workspace = locked_example()
  if each(true, false) {
    apply_change(edit workspace, it => it.player.layer_limit = 1)
  } else {
    apply_change(edit workspace, it => it.remove_input(side_sip))
  }

  expect on_foot(workspace) == ["Move, Attack, Jump, Lock on (hold), Sprint (toggle), Use, Pause"]
}

test "if Pause loses its input, it takes a spare one, or else what costs least" {
  var workspace = locked_example()
  add_switch(edit workspace, "Cheek")
  apply_change(edit workspace, it => it.remove_input(side_puff))
  expect on_foot(workspace) == as_set_up

  apply_change(edit workspace, it => it.remove_input(InputId(9)))
  layout = reopened(workspace)[0]
  expect layout.pairing_of(:pause)?.input == hard_puff and layout.layer_count == 2
  expect unplaced_names(layout) == ["Sprint"]
}

test "once Pause has cost an action its input, a new switch moves neither" {
  var workspace = locked_example()
  apply_change(edit workspace, it => it.player.set_combinable(head, soft_puff, each(true, false)))
  apply_change(edit workspace, it => it.remove_input(side_sip))
  apply_change(edit workspace, it => it.remove_input(side_puff))
  before = on_foot(workspace)
  add_switch(edit workspace, "Cheek")
  expect on_foot(workspace) == before
}

test "Pause keeps off the input of a job that he may put back, or else gives it up when he does" {
  var workspace = locked_example()
  has_a_spare = each(true, false)
  if has_a_spare { add_switch(edit workspace, "Cheek") }

  var never_lowered = copy workspace
  apply_change(edit never_lowered, it => it.remove_input(side_puff))
  apply_change(edit workspace, it => it.player.layer_limit = 1)
  apply_change(edit workspace, it => it.remove_input(side_puff))
  for _ in 0..2 {
    expect on_foot(workspace) == ["Move, Attack, Jump, Lock on (hold), Sprint (toggle), Use, Pause"]
    expect (shown(workspace)[0].pairing_of(:pause)?.input == side_sip) == not has_a_spare
    apply_change(edit workspace, it => it.player.layer_limit = 3)
    expect wiring(workspace) == wiring(never_lowered)
    apply_change(edit workspace, it => it.player.layer_limit = 1)
  }
}

test "once Pause has had to give up such an input, it takes a switch that he adds later" {
  var workspace = locked_example()
  apply_change(edit workspace, it => it.player.layer_limit = 1)
  apply_change(edit workspace, it => it.remove_input(side_puff))
  apply_change(edit workspace, it => it.player.layer_limit = 3)
  expect on_foot(workspace) != as_set_up
  add_switch(edit workspace, "Cheek")
  expect on_foot(workspace) == as_set_up
}

test "a switch that was a joystick for a while doesn't get its jobs back" {
  var workspace = locked_example()
  sip = copy workspace.player.inputs[soft_sip]
  replace_input(edit workspace, soft_sip, Input { ..sip, source: :joystick })
  before = on_foot(workspace)
  replace_input(edit workspace, soft_sip, sip)
  expect on_foot(workspace) == before and before != as_set_up
}

test "a game that's locked while he has no switch gets Pause once he has one, and nothing else" {
  var workspace = Workspace { ..Workspace.sample(), player: Player {} }
  apply_change(edit workspace, lock_game)
  expect on_foot(workspace).is_empty()
  for name in ["Sip", "Puff"] { add_switch(edit workspace, name) }

  expect on_foot(workspace) == ["Pause"]
}

// Saved work that was edited by hand may have a lock that was never settled.
test "settling a lock that has lost an input changes nothing that he's shown" {
  set_time_limit(300s)
  var rng = random.new(each(0..60))
  var workspace = twin_games(edit rng)
  apply_change(edit workspace, lock_game)
  for _ in 0..3 {
    var unsettled = copy workspace
    id = any_input(workspace.player, edit rng)
    unsettled.remove_input(id)
    apply_change(edit workspace, it => it.remove_input(id))
    expect wiring(workspace) == wiring(unsettled)
  }
}

test "a new input doesn't get the jobs of a removed one, whose id it takes" {
  var workspace = locked_example()
  apply_change(edit workspace, it => it.remove_input(soft_puff))
  before = on_foot(workspace)
  add_switch(edit workspace, "Cheek")
  expect workspace.player.input_name(soft_puff) == "Cheek"
  for other in [InputId(1), head] {
    apply_change(edit workspace, it => it.player.set_combinable(soft_puff, other, true))
  }

  expect on_foot(workspace) == before
}

test "whatever he adds, a locked game stays put, and unlocks to what it would have been" {
  set_time_limit(300s)
  var rng = random.new(each(0..40))
  var never_locked = twin_games(edit rng)
  var workspace = copy never_locked
  apply_change(edit workspace, lock_game)
  as_locked = wiring(never_locked)
  for _ in 0..10 {
    var same_rng = copy rng
    add_something(edit never_locked, edit same_rng)
    add_something(edit workspace, edit rng)
  }

  expect wiring(workspace) == as_locked and workspace.games[1] == never_locked.games[1]
  apply_change(edit workspace, unlock_game)
  expect workspace == never_locked
}

test "whatever he takes away, a locked game keeps Pause, and only Pause moves" {
  set_time_limit(300s)
  var rng = random.new(each(0..60))
  var workspace = twin_games(edit rng)
  apply_change(edit workspace, lock_game)
  was = shown(workspace)
  for _ in 0..8 {
    take_or_add_something(edit workspace, edit rng)
    has_a_switch = workspace.player.inputs.any((_, input) => not input.is_joystick())
    for at, layout in shown(workspace) {
      expect (layout.pairing_of(:pause) is not none) == has_a_switch
      expect layout.pairings.all(
        it => it.job == :pause or was[at].pairing_of(it.job)?.input == it.input
      )
    }
  }
}

// Gives him the pairs, holds and limit that he had, one click at a time.
fn put_back(edit workspace: Workspace, had: Player) {
  apply_change(edit workspace, it => it.player.layer_limit = had.layer_limit)
  for id, input in copy workspace.player.equipment() {
    if input != had.inputs[id] { replace_input(edit workspace, id, had.inputs[id]) }
    for other, _ in copy workspace.player.equipment() {
      was_a_pair = had.can_combine(id, other)
      if workspace.player.can_combine(id, other) != was_a_pair {
        apply_change(edit workspace, it => it.player.set_combinable(id, other, was_a_pair))
      }
    }
  }
}

fn sheet_of(workspace: Workspace) -> Text { sheet_text("Test", reopened(workspace), :one_second) }

test "whatever a locked game has been through, no stray clicks outlast putting them back" {
  set_time_limit(300s)
  var rng = random.new(each(0..60))
  var workspace = twin_games(edit rng)
  apply_change(edit workspace, lock_game)
  for _ in 0..rng.below(6) { take_something(edit workspace, edit rng) }

  before = copy workspace
  for _ in 0..1 + rng.below(6) { click_astray(edit workspace, edit rng) }

  put_back(edit workspace, before.player)
  expect sheet_of(workspace) == sheet_of(before)
}

test "a lock that has given way stays put when he adds a switch, or changes a habit" {
  set_time_limit(300s)
  var rng = random.new(each(0..60))
  var workspace = twin_games(edit rng)
  apply_change(edit workspace, lock_game)
  for _ in 0..1 + rng.below(6) { take_something(edit workspace, edit rng) }

  before = wiring(workspace)
  has_a_switch = workspace.player.inputs.any((_, input) => not input.is_joystick())
  apply_change(edit workspace, it => {
    it.player.set_habit("Pause", it.player.add_input(Input { name: "New", source: :other }))
  })

  expect (wiring(workspace) == before) == has_a_switch
}

// Each action's setting, with its layer and its input.
fn action_settings(layout: Layout) -> List<Text> {
  layout.pairings
    .filter(it => it.job != :pause)
    .sorted_by(it => layout.mode.name_of(it.job))
    .flat_map(it => {
      it.layers.map(layer => "{layer} {Int(it.input)} {setting(layout, layer, it.input) else ""}")
    })
}

// A switch or a long press that does nothing, and that nothing he holds would set off.
fn is_free(layout: Layout, id: InputId, input: Input) -> Bool {
  not input.is_joystick() and layout.pairings.all(it => {
    is_held = setting(layout, it.layers[0], it.input)?.ends_with("(hold)") == true
    it.input != id and not (is_held and input.long_press_of == it.input)
  })
}

test "whatever he has taken or added, Pause costs nothing if it loses its input while one is free" {
  set_time_limit(300s)
  var rng = random.new(each(0..200))
  var workspace = twin_games(edit rng)
  apply_change(edit workspace, lock_game)
  for _ in 0..rng.below(4) { click_astray(edit workspace, edit rng) }
  apply_change(edit workspace, it => it.player.layer_limit = 1 + rng.below(2))
  for id in workspace.player.equipment().keys() {
    if rng.below(2) == 0 {
      apply_change(edit workspace, it => it.player = with_long_presses(it.player, [id]))
    }
  }

  if rng.below(2) == 0 { add_switch(edit workspace, "New") }

  was = shown(workspace)[0]
  pause = was.pairing_of(:pause)?.input else panic("he has a switch")
  apply_change(edit workspace, it => it.remove_input(pause))

  // Its long press may have had a job, which goes with it.
  lost_more = was.pairings.any(it => it.job != :pause and not workspace.player.inputs.has(it.input))
  if workspace.player.inputs.any((id, input) => is_free(was, id, input)) and not lost_more {
    expect action_settings(shown(workspace)[0]) == action_settings(was)
  }
}

fn blames_the_lock(layout: Layout) -> List<Job> {
  layout.unplaced().filter(job => why_unplaced(layout, job).contains("locked"))
}

test "a reason names the lock if unlocking would place the action, and not before he adds anything" {
  set_time_limit(300s)
  var rng = random.new(each(0..30))
  var workspace = twin_games(edit rng)
  apply_change(edit workspace, it => it.player.layer_limit = 1)
  apply_change(edit workspace, lock_game)
  expect reopened(workspace).all(it => blames_the_lock(it).is_empty())
  for _ in 0..4 { add_something(edit workspace, edit rng) }

  locked = reopened(workspace)
  apply_change(edit workspace, unlock_game)
  for at, proposed in reopened(workspace) {
    for job in locked[at].unplaced() {
      expect proposed.unplaced().has(job) or blames_the_lock(locked[at]).has(job)
    }
  }
}

test "one new switch could take either of two unplaced actions, but not one that needs a pair" {
  var workspace = locked_example()
  apply_change(edit workspace, it => it.player.layer_limit = 1)
  add_switch(edit workspace, "Cheek")
  layout = reopened(workspace)[0]
  expect unplaced_names(layout) == ["Heal", "Sneak", "Map"]
  expect blames_the_lock(layout).map(job => layout.mode.name_of(job)) == ["Heal", "Map"]
}

test "the file says that the game is locked, and which modes have had to change" {
  var workspace = locked_example()
  expect sheet_text("Emberfall", reopened(workspace), :one_second).lines()[1]
    == "This game is locked, so its pairings stay as they are."

  for _ in 0..2 {
    apply_change(edit workspace, it => it.player.layer_limit = 1)
  }

  expect sheet_text("Emberfall", reopened(workspace), :one_second).lines()[1]
    == "This game is locked, but On foot had to change with your inputs. Check the adapter against the sheet."
}

test "a locked layout that he makes his usual stays put, and unlocks as if it had never been locked" {
  set_time_limit(300s)
  var rng = random.new(each(0..30))
  var never_locked = twin_games(edit rng)
  never_locked.chosen_mode = rng.below(never_locked.game().modes.size)
  var workspace = copy never_locked
  apply_change(edit workspace, lock_game)
  (as_locked, at) = (wiring(workspace), workspace.mode_index())
  apply_change(edit workspace, it => it = with_usual(it, reopened(it)[at]))
  apply_change(edit never_locked, it => it = with_usual(it, reopened(it)[at]))
  expect wiring(workspace) == as_locked and workspace.player == never_locked.player
  apply_change(edit workspace, unlock_game)
  expect wiring(workspace) == wiring(never_locked)
}

test "making it his usual doesn't keep him from a better layout once he unlocks it" {
  var workspace = locked_example()
  apply_change(edit workspace, it => it.player = with_long_presses(it.player, [soft_sip, head]))
  apply_change(edit workspace, it => it = with_usual(it, reopened(it)[0]))
  expect on_foot(workspace) == as_set_up
  apply_change(edit workspace, unlock_game)
  expect on_foot(workspace).size == 1
}
