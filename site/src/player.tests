const sip = Input { name: "Sip", source: :sip }
const nod = Input { name: "Nod", source: :head }

test "inputs combine only once he says so, and in either order" {
  var player = Player {}
  a = player.add_input(sip)
  b = player.add_input(nod)
  expect not player.can_combine(a, b)
  player.set_combinable(a, b, true)
  expect player.can_combine(a, b) and player.can_combine(b, a)
  player.set_combinable(b, a, false)
  expect not player.can_combine(a, b)
}

test "a new input inherits nothing from a removed one whose id it takes" {
  var player = Player {}
  a = player.add_input(sip)
  b = player.add_input(nod)
  player.set_combinable(a, b, true)
  player.set_habit("Jump", b)
  player.remove_input(b)
  expect player.add_input(nod) == b
  expect not player.can_combine(a, b) and player.habits.is_empty()
}

test "a habit is found, changed and forgotten whatever its capitals" {
  var player = Player {}
  player.set_habit("Jump", InputId(1))
  player.set_habit("JUMP", InputId(2))
  expect player.habits == [Habit { name: "Jump", input: InputId(2) }]
  expect usual_input(player.habits, "jump") == InputId(2)
  player.forget_habit("jump")
  expect usual_input(player.habits, "Jump") is none
}
