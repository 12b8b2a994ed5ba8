// Players and modes for the tests.
import random
import ./game { Action, ActionId, Gesture, Job, Mode }
import ./layout { Layout }
import ./locking { apply_change, lock_game }
import ./player { Effort, Input, InputId, Player }
import ./workspace { Workspace }

pub const stick = InputId(1)
pub const sip = InputId(2)
pub const puff = InputId(3)
pub const head = InputId(4)
pub const lip = InputId(5)

// He can't hold a puff. The head switch combines with the stick and a sip, and those with each
// other.
pub fn small_player() -> Player {
  var player = Player {}
  _ = player.add_input(Input { name: "Stick", source: :joystick })
  _ = player.add_input(Input { name: "Sip", source: :sip })
  _ = player.add_input(Input { name: "Puff", source: :puff, can_hold: false })
  _ = player.add_input(Input { name: "Head", source: :head, effort: :moderate })
  _ = player.add_input(Input { name: "Lip", source: :other, effort: :tiring })
  for (a, b) in [(stick, sip), (stick, head), (sip, head)] { player.set_combinable(a, b, true) }
  player
}

pub fn with_long_presses(take player: Player, switches: [InputId]) -> Player {
  for id in switches { player.set_input(id, copy player.inputs[id], true) }
  player
}

pub fn long(player: Player, switch: InputId) -> InputId {
  player.long_press_on(switch) else panic("the test has ticked it")
}

// Has only a joystick and three switches, with the same ids as the small player's.
pub fn three_switch_player(long_presses: [InputId] = [sip, puff, head]) -> Player {
  var player = Player {}
  _ = player.add_input(Input { name: "Mouth joystick", source: :joystick })
  _ = player.add_input(Input { name: "Sip", source: :sip })
  _ = player.add_input(Input { name: "Puff", source: :puff })
  _ = player.add_input(Input { name: "Head switch", source: :head, effort: :moderate })
  for other in [sip, puff, head] { player.set_combinable(stick, other, true) }
  for other in [sip, puff] { player.set_combinable(head, other, true) }
  for (name, id) in [("Move", stick), ("Attack", puff), ("Jump", sip)] {
    player.set_habit(name, id)
  }

  with_long_presses(player, long_presses)
}

// Has only a joystick and a puff, which he can long-press.
pub fn one_switch_player() -> Player {
  var player = Player { ..three_switch_player(), habits: [] }
  for id in [sip, head] { player.remove_input(id) }
  player
}

// Has only a sip and a puff, and can long-press both.
pub fn two_switch_player(are_paired: Bool) -> Player {
  var player = Player { ..three_switch_player(), habits: [] }
  for id in [stick, head] { player.remove_input(id) }
  player.set_combinable(sip, puff, are_paired)
  player
}

// The actions get the numbers 1, 2, 3 and so on, by which `together` and `job` know them.
pub fn mode_of(actions: [Action], together: [List<Int>] = []) -> Mode {
  var mode = Mode { name: "Test" }
  for action in actions { _ = mode.add_action(action) }
  for numbers in together {
    mode.add_combination(numbers.map(number => ActionId(number)))
  }

  mode
}

pub fn job(number: Int) -> Job { :action(ActionId(number)) }

pub fn taps(names: [Str]) -> List<Action> { names.map(name => Action { name }) }

pub fn unplaced_names(layout: Layout) -> List<Text> {
  layout.unplaced().map(it => layout.mode.name_of(it))
}

fn ordinary_action(name: Str) -> Action {
  match name {
    "Move" => Action { name, gesture: :steer, frequency: :constantly }
    "Attack" => Action { name, frequency: :constantly }
    "Aim" | "Sprint" | "Crouch" => Action { name, gesture: :hold }
    "Heal" | "Map" | "Inventory" | "Grenade" | "Torch" => Action { name, frequency: :rarely }
    else => Action { name }
  }
}

// A mode of an action game, from names such as "Move, Jump" and combinations such as "Move + Jump".
pub fn ordinary_mode(actions: Str, together: [Str]) -> Mode {
  var mode = Mode { name: "Playing" }, ids = Map<Text, ActionId>()
  for name in actions.split_text(", ") { ids[name] = mode.add_action(ordinary_action(name)) }
  for title in together {
    mode.add_combination(title.split_text(" + ").list().map(it => ids[it]))
  }

  mode
}

pub fn adventure() -> Mode {
  ordinary_mode("Move, Attack, Jump, Sprint, Use, Dodge, Map", [
    "Move + Attack",
    "Move + Sprint + Jump",
    "Move + Dodge",
  ])
}

pub fn adventure_menus() -> Mode {
  mode_of([
    Action { name: "Cursor", gesture: :steer, feels_like: "Move" },
    Action { name: "Confirm", feels_like: "Attack" },
    Action { name: "Back", feels_like: "Jump" },
  ])
}

pub fn move_and_attack() -> Mode { ordinary_mode("Move, Attack", ["Move + Attack"]) }

// Has 8 to 15 actions, which is about where the sample player runs out of inputs and layers.
pub fn random_ordinary_mode(edit rng: random.Rng) -> Mode {
  var names: List<Text> = [
    "Attack", "Jump", "Aim", "Use", "Sprint", "Crouch", "Dodge", "Reload", "Heal", "Map",
    "Inventory", "Grenade", "Melee", "Swap weapon", "Torch",
  ]
  rng.shuffle(edit names)
  names.truncate(7 + rng.below(8))
  var together = List<Text>()
  for at in 0..rng.below(6) {
    together.push("Move + {names[at..at + 1 + rng.below(2)].join(" + ")}")
  }

  rng.shuffle(edit names)
  ordinary_mode("Move, {names.join(", ")}", together)
}

pub fn random_player(edit rng: random.Rng, input_count: Int) -> Player {
  var player = Player {}
  for number in 1..=input_count {
    id = player.add_input(Input {
      name: "Input {number}",
      source: if number == 1 { :joystick } else { :sip },
      effort: Effort.all[rng.below(3)],
      can_hold: rng.below(2) == 0,
    })

    for other in 1..number { player.set_combinable(id, InputId(other), rng.below(2) == 0) }
    player.set_habit(if rng.below(5) == 0 { "Pause" } else { "Action {rng.below(6)}" }, id)
  }

  player
}

// Has a joystick, and two or three switches. He can long-press most of those that he can hold.
pub fn random_long_presser(edit rng: random.Rng) -> Player {
  var player = random_player(edit rng, 3 + rng.below(2))
  for id, input in copy player.inputs {
    player.set_input(
      id,
      Input { ..input, can_hold: id == stick or rng.below(5) > 0 },
      rng.below(4) > 0,
    )
  }

  player.layer_limit = 1 + rng.below(3)
  player
}

// Every action is needed equally often, so the best answer places the most of those that are kept
// on every layer, then the first, which steers, and then the most of the rest.
pub fn random_mode(edit rng: random.Rng, action_count: Size) -> Mode {
  actions = List.filled_by(action_count, at => Action {
    name: "Action {at}",
    gesture: if at == 0 { :steer } else { Gesture.all[rng.below(2)] },
    may_toggle: rng.below(3) > 0,
    is_on_every_layer: rng.below(12) == 0,
  })

  var numbers = List.filled_by(action_count, at => Int(at) + 1), together = List<List<Int>>()
  for _ in 0..rng.below(action_count) {
    rng.shuffle(edit numbers)
    together.push(numbers[..2 + rng.below(2)])
  }

  mode_of(actions, together: together)
}

// The example, with Emberfall locked.
pub fn locked_example() -> Workspace {
  var workspace = Workspace.sample()
  apply_change(edit workspace, lock_game)
  workspace
}
