// Small players and modes for the tests of the rules.
import ./game { Action, ActionId, Job, Mode }
import ./player { Input, InputId, Player }

pub const stick = InputId(1)
pub const sip = InputId(2)
pub const puff = InputId(3)
pub const head = InputId(4)
pub const lip = InputId(5)

// He can't hold a puff. The head switch combines with the stick and a sip, and those with each
// other.
pub fn small_player() -> Player {
  var player = Player {}
  _ = player.add_input(Input { name: "Stick", source: :joystick })
  _ = player.add_input(Input { name: "Sip", source: :sip })
  _ = player.add_input(Input { name: "Puff", source: :puff, can_hold: false })
  _ = player.add_input(Input { name: "Head", source: :head, effort: :moderate })
  _ = player.add_input(Input { name: "Lip", source: :other, effort: :tiring })
  for (a, b) in [(stick, sip), (stick, head), (sip, head)] { player.set_combinable(a, b, true) }
  player
}

// The actions get the numbers 1, 2, 3 and so on, by which `together` and `job` know them.
pub fn mode_of(actions: [Action], together: [List<Int>] = []) -> Mode {
  var mode = Mode { name: "Test" }
  for action in actions { _ = mode.add_action(action) }
  for numbers in together {
    mode.add_combination(numbers.map(number => ActionId(number)))
  }

  mode
}

pub fn job(number: Int) -> Job { :action(ActionId(number)) }

pub fn taps(names: [Str]) -> List<Action> { names.map(name => Action { name }) }
