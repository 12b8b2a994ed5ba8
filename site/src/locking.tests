import ./fixtures { with_long_presses }
import ./player { Input }
import ./sheet { setting }
import ./workspaces { reopened }

const soft_puff = InputId(2)
const soft_sip = InputId(3)
const head = InputId(4)
const hard_puff = InputId(5)
const side_sip = InputId(7)
const side_puff = InputId(8)

fn locked_example() -> Workspace {
  var workspace = Workspace.sample()
  lock_game(edit workspace)
  workspace
}

// What the adapter is set to on each layer.
fn settings(layout: Layout) -> List<Text> {
  List.filled_by(layout.layer_count, layer => {
    layout.player.inputs.keys().filter_map(id => setting(layout, layer, id)).join(", ")
  })
}

fn on_foot(workspace: Workspace) -> List<Text> { settings(reopened(workspace)[0]) }

const as_set_up: List<Text> = [
  "Move, Attack, Jump, Lock on (hold), Sprint (toggle), Use, Go to Layer 2, Pause",
  "Move, Sneak (hold), Heal, Map, Sprint (toggle), Use, Go to Main layer, Pause",
]

test "locking moves nothing, and unlocking at once leaves all as it was" {
  var workspace = locked_example()
  expect workspace.games.map(it => it.is_locked()) == [true, false]
  expect reopened(workspace).map(settings) == reopened(Workspace.sample()).map(settings)
  expect on_foot(workspace) == as_set_up
  unlock_game(edit workspace)
  expect workspace == Workspace.sample()
}

test "a locked mode stays put through changes that move it once it's unlocked" {
  var workspace = locked_example()
  match each(0..4) {
    0 => workspace.player.set_habit("Jump", head)
    1 => workspace.player = with_long_presses(workspace.player, [soft_sip, head])
    2 => workspace.player.inputs[hard_puff].can_hold = true
    else => _ = workspace.player.add_input(Input { name: "Cheek", source: :other })
  }

  expect on_foot(workspace) == as_set_up
  unlock_game(edit workspace)
  expect on_foot(workspace) != as_set_up
}

test "a pair that he unticks costs a locked mode the less important action, and no more" {
  var workspace = locked_example()
  workspace.player.set_combinable(head, soft_puff, false)
  expect on_foot(workspace)
    == ["Move, Attack, Jump, Sprint (toggle), Use, Go to Layer 2, Pause", as_set_up[1]]
}

test "a hold that he can no longer do becomes a toggle" {
  var workspace = locked_example()
  workspace.player.inputs[head].can_hold = false
  expect on_foot(workspace) == [as_set_up[0].replace("(hold)", "(toggle)"), as_set_up[1]]
}

test "with a lower limit, or no input for Next layer, a locked mode keeps its main layer" {
  var workspace = locked_example()
  if each(true, false) {
    workspace.player.layer_limit = 1
  } else {
    workspace.remove_input(side_sip)
  }

  expect on_foot(workspace) == ["Move, Attack, Jump, Lock on (hold), Sprint (toggle), Use, Pause"]
}

test "if Pause loses its input, it takes a spare one, or else what costs least" {
  var workspace = locked_example()
  _ = workspace.player.add_input(Input { name: "Cheek", source: :other })
  workspace.remove_input(side_puff)
  expect on_foot(workspace) == as_set_up

  workspace.remove_input(InputId(9))
  layout = reopened(workspace)[0]
  expect layout.pairing_of(:pause)?.input == hard_puff and layout.layer_count == 2
  expect layout.unplaced().map(job => layout.mode.name_of(job)) == ["Sprint"]
}

test "a game that's locked while he has no switch gets Pause once he has one, and nothing else" {
  var workspace = Workspace { ..Workspace.sample(), player: Player {} }
  lock_game(edit workspace)
  expect on_foot(workspace).is_empty()
  for name in ["Sip", "Puff"] {
    _ = workspace.player.add_input(Input { name, source: :other })
  }

  expect on_foot(workspace) == ["Pause"]
}
