// Which modes use long presses, and how.
import ./fixtures {
  adventure, adventure_menus, head, job, long, mode_of, move_and_attack, one_switch_player,
  ordinary_mode, puff, sip, taps, three_switch_player, two_switch_player, unplaced_names,
  with_long_presses,
}
import ./game { Action, ActionId, Game, Job, Mode }
import ./layout { Layout, Pairing }
import ./pinning { with_pin }
import ./planner { propose, propose_all }
import ./player { InputId, Player }
import ./samples { sample_games, sample_player }

fn pairing(layout: Layout, wanted: Job) -> Pairing {
  layout.pairing_of(wanted) else panic("{layout.mode.name_of(wanted)} is unplaced")
}

fn on_long_presses(layout: Layout) -> List<Text> {
  found = layout.pairings.filter(it => layout.player.is_long_press(it.input))
  found.map(it => layout.mode.name_of(it.job)).sorted()
}

test "three long presses make room for all of a small adventure" {
  layout = propose(three_switch_player(), adventure())
  expect unplaced_names(layout).is_empty() and layout.layer_count == 2
  expect not on_long_presses(layout).has("Attack")
  expect unplaced_names(propose(three_switch_player(long_presses: []), adventure()))
    == ["Jump", "Dodge", "Map"]
}

test "a hold becomes a toggle to save a layer, or else keeps away from its long press" {
  var mode = adventure()
  mode.remove_action(ActionId(7))
  (player, sprint) = (three_switch_player(), job(4))
  toggled = propose(player, mode)
  expect unplaced_names(toggled).is_empty()
    and toggled.layer_count == 1
    and toggled.is_toggle(sprint)

  mode.actions[ActionId(4)].may_toggle = false
  layout = propose(player, mode)
  expect unplaced_names(layout).is_empty()
    and layout.layer_count == 2
    and not layout.is_toggle(sprint)
  held = pairing(layout, sprint)
  expect held.layers.all(layer => layout.job_at(layer, long(player, held.input)) is none)
  expect unplaced_names(propose(Player { ..player, layer_limit: 1 }, mode)).size == 1
}

test "with one switch, Pause takes its long press, unless Attack has to be held" {
  var mode = move_and_attack()
  player = one_switch_player()
  for gesture in [game.Gesture.tap, :hold] {
    mode.actions[ActionId(2)].gesture = gesture
    layout = propose(player, mode)
    expect pairing(layout, job(2)).input == puff and on_long_presses(layout) == ["Pause"]
    expect layout.is_toggle(job(2)) == (gesture == :hold)
  }

  mode.actions[ActionId(2)].may_toggle = false
  expect pairing(propose(player, mode), :pause).input == puff
  expect unplaced_names(propose(player, mode)) == ["Attack"]
}

test "actions needed together still need two switches that he has paired" {
  mode = mode_of(taps(["Jump", "Dodge"]), together: [[1, 2]])
  expect unplaced_names(propose(two_switch_player(false), mode)).size == 1
  layout = propose(two_switch_player(true), mode)
  expect unplaced_names(layout).is_empty() and layout.layer_count == 1
  switches = mode.jobs().map(it => layout.player.switch_of(pairing(layout, it).input))
  expect Set.of(switches) == Set.of([sip, puff])
}

test "in the example, one long press changes nothing, and two save a layer" {
  game = sample_games()[0]
  before = propose_all(sample_player(), game)
  with_one = propose_all(with_long_presses(sample_player(), [InputId(4)]), game)
  expect with_one.map(it => (it.pairings, it.layer_count))
    == before.map(it => (it.pairings, it.layer_count))

  with_two = propose_all(with_long_presses(sample_player(), [InputId(4), InputId(3)]), game)
  expect unplaced_names(with_two[0]).is_empty() and with_two[0].layer_count == 1
  expect with_two[1..].map(it => it.pairings) == before[1..].map(it => it.pairings)
}

test "long presses go to what's needed least" {
  layout = propose(three_switch_player(), ordinary_mode("Move, Map, Use, Attack, Dodge", []))
  expect layout.layer_count == 1 and on_long_presses(layout) == ["Map", "Pause"]
  expect on_long_presses(propose(three_switch_player(), adventure())) == ["Next layer", "Pause"]
}

test "a rare action keeps its habit, even if a busier one then takes a long press" {
  var player = Player { ..one_switch_player(), layer_limit: 1 }
  player.set_habit("Pause", puff)
  expect on_long_presses(propose(player, mode_of(taps(["Use"])))) == ["Use"]
}

test "a pin or a habit gets a long press that isn't needed, but a habit never costs a layer" {
  var player = three_switch_player(), mode = ordinary_mode("Move, Use", [])
  expect on_long_presses(propose(player, mode)).is_empty()
  if each(true, false) {
    mode.pins[job(2)] = long(player, head)
  } else {
    player.set_habit("Use", long(player, head))
  }

  expect pairing(propose(player, mode), job(2)).input == long(player, head)
  player.set_habit("Dodge", long(player, head))
  _ = mode.add_action(Action { name: "Dodge" })
  expect propose(player, mode).layer_count == 1
}

test "a long press doesn't keep its main job on a layer where its switch is held" {
  player = three_switch_player()
  var mode = ordinary_mode("Attack, Sprint, Map", [])
  for (number, input) in [(1, head), (2, head), (3, long(player, head))] {
    mode.pins[job(number)] = input
  }

  layout = propose(player, mode)
  expect mode.jobs().map(it => pairing(layout, it).layers) == [[0], [1], [0]]
  expect not layout.is_toggle(job(2))
}

test "a pin that he made in place before he ticked any doesn't keep him from long presses" {
  before = propose(three_switch_player(long_presses: []), adventure())
  pinned = before.pairings[each(0..6)]
  layout = propose(three_switch_player(), with_pin(before, pinned.job, pinned.input))
  expect unplaced_names(layout).is_empty() and pairing(layout, pinned.job).input == pinned.input
}

fn pause_inputs(player: Player, modes: [Mode]) -> List<Text> {
  layouts = propose_all(player, Game { name: "Test", modes })
  layouts.map(it => player.input_name(pairing(it, :pause).input))
}

test "Pause follows an earlier mode onto a long press, but not a later one" {
  player = three_switch_player()
  expect pause_inputs(player, [adventure_menus(), adventure(), adventure_menus()])
    == ["Head switch", "Puff (long press)", "Puff (long press)"]
}

test "Pause follows the first mode that has it on a long press" {
  player = three_switch_player()
  var modes = List.filled(3, adventure_menus())
  for at, switch in [head, puff] { modes[at].pins[:pause] = long(player, switch) }

  expect pause_inputs(player, modes)[2] == "Head switch (long press)"
}

test "a pin or a habit for Pause keeps it from following" {
  var player = three_switch_player(), first = adventure(), second = adventure_menus()
  first.pins[:pause] = long(player, puff)
  match each(0..3) {
    0 => player.set_habit("Pause", head)
    1 => second.pins[:pause] = head
    else => second = with_pin(propose(player, second), :pause, head)
  }

  expect pause_inputs(player, [first, second]) == ["Puff (long press)", "Head switch"]
}

test "Pause doesn't follow if that would cost an action" {
  var player = three_switch_player(), first = adventure()
  first.pins[:pause] = long(player, puff)
  var second = mode_of([Action { name: "Block", gesture: :hold, may_toggle: false }])
  second.pins[job(1)] = puff
  layout = propose_all(player, Game { name: "Test", modes: [first, second] })[1]
  expect unplaced_names(layout).is_empty() and on_long_presses(layout).is_empty()
}

test "no other action follows onto a long press, whether or not Pause is on one" {
  player = three_switch_player()
  var first = ordinary_mode("Move, Map", []), second = ordinary_mode("Move, Map", [])
  first.pins[job(2)] = long(player, sip)
  first.pins[:pause] = long(player, puff)
  if each(true, false) { second.pins[:pause] = long(player, head) }
  layouts = propose_all(player, Game { name: "Test", modes: [first, second] })
  expect layouts.map(on_long_presses) == [["Map", "Pause"], ["Pause"]]
}
