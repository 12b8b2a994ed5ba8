// A player and two made-up games, so that there's something to try before anything is typed.
import ./game { Action, Game, Mode }
import ./player { Input, Player }

pub const common_actions: List<Text> = [
  "Move", "Look", "Jump", "Attack", "Aim", "Use", "Sprint", "Crouch", "Dodge", "Block", "Reload",
  "Heal", "Map", "Inventory", "Confirm", "Back", "Accelerate", "Brake",
]

pub fn sample_player() -> Player {
  var player = Player {}
  stick = player.add_input(Input { name: "Mouth joystick", source: :joystick })
  soft_puff = player.add_input(Input { name: "Soft puff", source: :puff })
  soft_sip = player.add_input(Input { name: "Soft sip", source: :sip })
  head = player.add_input(Input { name: "Head switch", source: :head, effort: :moderate })
  burst = Input { name: "", source: :puff, effort: :moderate, can_hold: false }
  hard_puff = player.add_input(Input { ..burst, name: "Hard puff" })
  hard_sip = player.add_input(Input { ..burst, name: "Hard sip", source: :sip })
  side_sip = player.add_input(Input { ..burst, name: "Side sip", source: :sip })
  side_puff = player.add_input(Input { ..burst, name: "Side puff", effort: :tiring })

  for other in [soft_puff, soft_sip, hard_puff, head] { player.set_combinable(stick, other, true) }
  for other in [soft_puff, soft_sip, hard_puff, hard_sip] {
    player.set_combinable(head, other, true)
  }

  player.set_habit("Move", stick)
  player.set_habit("Attack", soft_puff)
  player.set_habit("Confirm", soft_puff)
  player.set_habit("Jump", soft_sip)
  player.set_habit("Back", soft_sip)
  player.set_habit("Aim", head)
  player.set_habit("Sprint", hard_puff)
  player.set_habit("Use", hard_sip)
  player.set_habit("Next layer", side_sip)
  player.set_habit("Pause", side_puff)
  player
}

pub fn sample_games() -> List<Game> {
  [
    Game { name: "Emberfall", modes: [on_foot(), on_horseback(), menus()] },
    Game { name: "Switchback Rally", modes: [driving(), menus()] },
  ]
}

fn on_foot() -> Mode {
  var mode = Mode { name: "On foot" }
  move = mode.add_action(Action { name: "Move", gesture: :steer, frequency: :constantly })
  attack = mode.add_action(Action { name: "Attack", frequency: :constantly })
  jump = mode.add_action(Action { name: "Jump" })
  aim = mode.add_action(Action { name: "Lock on", gesture: :hold, feels_like: "Aim" })
  sprint = mode.add_action(Action { name: "Sprint", gesture: :hold })
  _ = mode.add_action(Action { name: "Use" })
  _ = mode.add_action(Action { name: "Heal", frequency: :rarely })
  sneak = mode.add_action(Action { name: "Sneak", gesture: :hold, frequency: :rarely })
  _ = mode.add_action(Action { name: "Map", frequency: :rarely })
  mode.add_combination([move, aim, attack])
  mode.add_combination([move, jump])
  mode.add_combination([move, sprint])
  mode.add_combination([move, sneak])
  mode
}

fn on_horseback() -> Mode {
  var mode = Mode { name: "On horseback" }
  ride = mode.add_action(Action {
    name: "Ride",
    gesture: :steer,
    frequency: :constantly,
    feels_like: "Move",
  })

  gallop = mode.add_action(Action { name: "Gallop", gesture: :hold, feels_like: "Sprint" })
  jump = mode.add_action(Action { name: "Jump" })
  attack = mode.add_action(Action { name: "Attack" })
  _ = mode.add_action(Action { name: "Dismount", frequency: :rarely, feels_like: "Use" })
  mode.add_combination([ride, gallop, jump])
  mode.add_combination([ride, attack])
  mode
}

// This asks for one more action at once than the sample player can manage.
fn driving() -> Mode {
  var mode = Mode { name: "Driving" }
  steer = mode.add_action(Action {
    name: "Steer",
    gesture: :steer,
    frequency: :constantly,
    feels_like: "Move",
  })

  throttle = mode.add_action(Action { name: "Accelerate", gesture: :hold, frequency: :constantly })
  brake = mode.add_action(Action { name: "Brake", gesture: :hold, may_toggle: false })
  drift = mode.add_action(Action { name: "Drift", gesture: :hold, feels_like: "Jump" })
  boost = mode.add_action(Action { name: "Boost", frequency: :rarely })
  _ = mode.add_action(Action { name: "Reset car", frequency: :rarely, feels_like: "Use" })
  mode.add_combination([steer, brake])
  mode.add_combination([steer, throttle, drift])
  mode.add_combination([steer, throttle, drift, boost])
  mode
}

fn menus() -> Mode {
  var mode = Mode { name: "Menus" }
  _ = mode.add_action(Action { name: "Cursor", gesture: :steer, feels_like: "Move" })
  _ = mode.add_action(Action { name: "Confirm" })
  _ = mode.add_action(Action { name: "Back", is_on_every_layer: true })
  _ = mode.add_action(Action { name: "Next page", frequency: :rarely })
  mode
}
