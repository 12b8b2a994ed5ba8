// Players and modes for the tests.
import ./game { Action, ActionId, Job, Mode }
import ./player { Input, InputId, Player }

pub const stick = InputId(1)
pub const sip = InputId(2)
pub const puff = InputId(3)
pub const head = InputId(4)
pub const lip = InputId(5)

// He can't hold a puff. The head switch combines with the stick and a sip, and those with each
// other.
pub fn small_player() -> Player {
  var player = Player {}
  _ = player.add_input(Input { name: "Stick", source: :joystick })
  _ = player.add_input(Input { name: "Sip", source: :sip })
  _ = player.add_input(Input { name: "Puff", source: :puff, can_hold: false })
  _ = player.add_input(Input { name: "Head", source: :head, effort: :moderate })
  _ = player.add_input(Input { name: "Lip", source: :other, effort: :tiring })
  for (a, b) in [(stick, sip), (stick, head), (sip, head)] { player.set_combinable(a, b, true) }
  player
}

// The actions get the numbers 1, 2, 3 and so on, by which `together` and `job` know them.
pub fn mode_of(actions: [Action], together: [List<Int>] = []) -> Mode {
  var mode = Mode { name: "Test" }
  for action in actions { _ = mode.add_action(action) }
  for numbers in together {
    mode.add_combination(numbers.map(number => ActionId(number)))
  }

  mode
}

pub fn job(number: Int) -> Job { :action(ActionId(number)) }

pub fn taps(names: [Str]) -> List<Action> { names.map(name => Action { name }) }

fn ordinary_action(name: Str) -> Action {
  match name {
    "Move" => Action { name, gesture: :steer, frequency: :constantly }
    "Attack" => Action { name, frequency: :constantly }
    "Aim" | "Sprint" | "Crouch" => Action { name, gesture: :hold }
    "Heal" | "Map" | "Inventory" | "Grenade" | "Torch" => Action { name, frequency: :rarely }
    else => Action { name }
  }
}

// A mode of an action game, from names such as "Move, Jump" and combinations such as "Move + Jump".
pub fn ordinary_mode(actions: Str, together: [Str]) -> Mode {
  var mode = Mode { name: "Playing" }, ids = Map<Text, ActionId>()
  for name in actions.split_text(", ") { ids[name] = mode.add_action(ordinary_action(name)) }
  for title in together {
    mode.add_combination(title.split_text(" + ").list().map(it => ids[it]))
  }

  mode
}
