import random
import ./figures { Summary, summary_of }
import ./fixtures {
  adventure, head, job, lip, long, mode_of, move_and_attack, one_switch_player, puff, sip,
  small_player, stick, taps, three_switch_player, two_switch_player,
}
import ./game { Action, Mode }
import ./planner { propose }
import ./player { Player }

fn reasons(player: Player, mode: Mode) -> List<Text> {
  layout = propose(player, mode)
  layout.unplaced().map(it => why_unplaced(layout, it))
}

test "an action that no input suits says what it needs" {
  var player = small_player()
  for id in [stick, sip, head, lip] { player.remove_input(id) }
  mode = mode_of([
    Action { name: "Move", gesture: :steer },
    Action { name: "Brake", gesture: :hold, may_toggle: false },
  ])
  expect reasons(player, mode) == [
    "It needs a joystick, and you haven't listed one.",
    "It needs a switch that you can hold, and you haven't listed one.",
  ]
}

test "without Pause, nothing is placed" {
  var player = small_player()
  for id in [sip, puff, head, lip] { player.remove_input(id) }
  expect reasons(player, mode_of([Action { name: "Move", gesture: :steer }])) == [
    "It needs a switch, and you haven't listed one.",
    "Nothing is placed until Pause has an input.",
  ]
}

test "pins that have come to clash leave one action unplaced" {
  var mode = mode_of(taps(["Aim", "Fire"]), together: [[1, 2]])
  mode.pins[job(1)] = sip
  mode.pins[job(2)] = lip
  expect reasons(small_player(), mode)
    == ["It's needed with Aim, and its pin, Lip, doesn't combine with Sip."]
}

test "an unplaced action's habit counts as one that wasn't kept" {
  var player = Player { ..small_player(), layer_limit: 1 }
  player.set_habit("A", sip)
  player.set_habit("Map", lip)
  mode = mode_of(taps(["A", "B", "C"]) + [Action { name: "Map", frequency: :rarely }])
  expect reasons(player, mode) is [only]
    and only.starts_with("Every input that could do it is taken.")
  expect summary_of(propose(player, mode))
    == Summary { placed: 4, required: 5, habits_kept: 1, habits: 2, toggles: 0 }
}

test "at the highest limit on layers, he isn't told to raise it" {
  mode = mode_of(List.filled_by(9, at => Action { name: "Action {at}" }))
  expect reasons(Player { ..small_player(), layer_limit: 4 }, mode)
    == ["Every input that could do it is taken. Another input may make room."]
}

test "a crowded mode blames the limit only if it can go up, and Next layer only if that's stuck" {
  set_time_limit(120s)
  var rng = random.new(each(0..120))
  player = Player { ..small_player(), layer_limit: 1 + rng.below(4) }
  var mode = mode_of(List.filled_by(4 + rng.below(7), at => Action { name: "Action {at}" }))
  (next, other) = (InputId(1 + rng.below(5)), InputId(2 + rng.below(4)))
  mode.pins[:next_layer] = next
  mode.pins[if rng.below(2) == 0 { Job.pause } else { job(1) }] = other
  is_stuck = next == other
  for reason in reasons(player, mode) {
    expect reason.contains("Next layer is pinned") == is_stuck
    expect reason.contains("higher limit") == (player.layer_limit < 4 and not is_stuck)
  }
}

const block = Action { name: "Block", gesture: :hold, may_toggle: false }

test "what a hold keeps from a long press says so, and so does the hold" {
  player = Player { ..three_switch_player(), layer_limit: 1 }
  var mode = mode_of([block] + taps(["A", "B", "C", "D"]))
  mode.pins[job(1)] = head
  expect reasons(player, mode) == [
    "Every other input is taken, and holding Head switch for Block would set off D on its long press.",
  ]
  mode.pins[:pause] = long(player, head)
  expect reasons(player, mode) == [
    "It's pinned to Head switch, and holding Head switch for Block would set off Pause on its long press.",
  ]
  expect reasons(one_switch_player(), mode_of([block])) is [only]
    and only.ends_with("A switch that's held can't have a long press on that layer.")
}

test "an action that's needed constantly says why its pin on a long press can't be kept" {
  var mode = move_and_attack()
  mode.pins[job(2)] = long(one_switch_player(), puff)
  expect reasons(one_switch_player(), mode) == [
    "It needs a short press, since it's needed constantly, but it's pinned to Puff (long press).",
  ]
}

test "an unticked long press is suggested only when the switches have run out" {
  player = three_switch_player(long_presses: [])
  expect long_presses_to_suggest(propose(player, adventure())) == [sip, puff, head]
  expect long_presses_to_suggest(propose(three_switch_player(long_presses: [sip]), adventure()))
    == [puff, head]
  expect long_presses_to_suggest(propose(three_switch_player(), adventure())).is_empty()
  expect long_presses_to_suggest(propose(player, move_and_attack())).is_empty()

  // Here it's a pair that he lacks.
  together = mode_of(taps(["Jump", "Dodge"]), together: [[1, 2]])
  for are_paired in [true, false] {
    layout = propose(two_switch_player(are_paired).without_long_presses(), together)
    expect long_presses_to_suggest(layout).is_empty() != are_paired
  }
}
