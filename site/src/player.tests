import ./fixtures { long, with_long_presses }

const sip = Input { name: "Sip", source: :sip }
const nod = Input { name: "Nod", source: :head }

test "inputs combine only once he says so, and in either order" {
  var player = Player {}
  a = player.add_input(sip)
  b = player.add_input(nod)
  expect not player.can_combine(a, b)
  player.set_combinable(a, b, true)
  expect player.can_combine(a, b) and player.can_combine(b, a)
  player.set_combinable(b, a, false)
  expect not player.can_combine(a, b)
}

test "a new input inherits nothing from a removed one whose id it takes" {
  var player = Player {}
  a = player.add_input(sip)
  b = player.add_input(nod)
  player.set_combinable(a, b, true)
  player.set_habit("Jump", b)
  player.remove_input(b)
  expect player.add_input(nod) == b
  expect not player.can_combine(a, b) and player.habits.is_empty()
}

test "a habit is found, changed and forgotten whatever its capitals" {
  var player = Player {}
  player.set_habit("Jump", InputId(1))
  player.set_habit("JUMP", InputId(2))
  expect player.habits == [Habit { name: "Jump", input: InputId(2) }]
  expect usual_input(player.habits, "jump") == InputId(2)
  player.forget_habit("jump")
  expect usual_input(player.habits, "Jump") is none
}

fn two_long_presses() -> (Player, InputId, InputId) {
  var player = Player {}
  (a, b) = (player.add_input(sip), player.add_input(nod))
  (with_long_presses(player, [b, a]), a, b)
}

fn names(player: Player) -> List<Text> { player.inputs.map((_, input) => input.name) }

test "a long press comes right after its switch, and follows its name and effort" {
  var (player, a, _) = two_long_presses()
  expect names(player) == ["Sip", "Sip (long press)", "Nod", "Nod (long press)"]
  id = long(player, a)
  player.set_input(a, Input { name: "Puff", source: :puff, effort: :tiring }, true)
  expect names(player) == ["Puff", "Puff (long press)", "Nod", "Nod (long press)"]
  expect player.inputs[id] is Input { source: :puff, effort: :tiring, can_hold: false, .. }
}

test "a long press has its switch's pairs, and never combines with that switch" {
  var (player, a, b) = two_long_presses()
  are_paired = each(true, false)
  player.set_combinable(a, b, are_paired)
  player.set_combinable(a, long(player, a), true)
  for first in [a, long(player, a)] {
    for second in [b, long(player, b)] { expect player.can_combine(first, second) == are_paired }

    expect not player.can_combine(first, a) and not player.can_combine(first, long(player, a))
  }
}

test "a long press and its habits go once it's unticked, or he can't hold its switch" {
  var (player, a, b) = two_long_presses()
  player.set_habit("Map", long(player, a))
  player.set_habit("Pause", long(player, b))
  match each(0..4) {
    0 => player.set_input(a, sip, false)
    1 => player.set_input(a, Input { ..sip, can_hold: false }, true)
    2 => player.set_input(a, Input { ..sip, source: :joystick }, true)
    else => player.remove_input(a)
  }

  expect names(player).filter(it => it != "Sip") == ["Nod", "Nod (long press)"]
  expect player.habits.map(it => it.name) == ["Pause"]
}
