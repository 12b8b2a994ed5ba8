import random
import ./fixtures {
  adventure, head, job, lip, long, mode_of, move_and_attack, one_switch_player, ordinary_mode, puff,
  random_ordinary_mode, sip, small_player, stick, taps, three_switch_player, two_switch_player,
}
import ./pinning { with_pin }
import ./planner { propose }
import ./samples { sample_player }

fn reasons(player: Player, mode: Mode) -> List<Text> {
  layout = propose(player, mode)
  layout.unplaced().map(it => why_unplaced(layout, it))
}

test "an action that no input suits says what it needs" {
  var player = small_player()
  for id in [stick, sip, head, lip] { player.remove_input(id) }
  mode = mode_of([
    Action { name: "Move", gesture: :steer },
    Action { name: "Brake", gesture: :hold, may_toggle: false },
  ])
  expect reasons(player, mode) == [
    "It needs a joystick, and you haven't listed one.",
    "It needs a switch that you can hold, and you haven't listed one.",
  ]
}

test "without Pause, nothing is placed" {
  var player = small_player()
  for id in [sip, puff, head, lip] { player.remove_input(id) }
  expect reasons(player, mode_of([Action { name: "Move", gesture: :steer }])) == [
    "It needs a switch, and you haven't listed one.",
    "Nothing is placed until Pause has an input.",
  ]
}

test "pins that have come to clash leave one action unplaced" {
  var mode = mode_of(taps(["Aim", "Fire"]), together: [[1, 2]])
  mode.pins[job(1)] = sip
  mode.pins[job(2)] = lip
  expect reasons(small_player(), mode)
    == ["It's needed with Aim, and its pin, Lip, doesn't combine with Sip."]
}

test "an unplaced action's habit counts as one that wasn't kept" {
  var player = Player { ..small_player(), layer_limit: 1 }
  player.set_habit("A", sip)
  player.set_habit("Map", lip)
  mode = mode_of(taps(["A", "B", "C"]) + [Action { name: "Map", frequency: :rarely }])
  expect reasons(player, mode) is [only]
    and only.starts_with("Every input that could do it is taken.")
  expect summary_of(propose(player, mode))
    == Summary { placed: 4, required: 5, habits_kept: 1, habits: 2, toggles: 0 }
}

test "at the highest limit on layers, he isn't told to raise it" {
  mode = mode_of(List.filled_by(9, at => Action { name: "Action {at}" }))
  expect reasons(Player { ..small_player(), layer_limit: 4 }, mode)
    == ["Every input that could do it is taken. Another input may make room."]
}

test "a crowded mode blames the limit only if it can go up, and Next layer only if that's stuck" {
  set_time_limit(120s)
  var rng = random.new(each(0..120))
  player = Player { ..small_player(), layer_limit: 1 + rng.below(4) }
  var mode = mode_of(List.filled_by(4 + rng.below(7), at => Action { name: "Action {at}" }))
  (next, other) = (InputId(1 + rng.below(5)), InputId(2 + rng.below(4)))
  mode.pins[:next_layer] = next
  mode.pins[if rng.below(2) == 0 { Job.pause } else { job(1) }] = other
  is_stuck = next == other
  for reason in reasons(player, mode) {
    expect reason.contains("Next layer is pinned") == is_stuck
    expect reason.contains("higher limit") == (player.layer_limit < 4 and not is_stuck)
  }
}

test "only an unsuitable input or another pin stands in a pin's way" {
  player = small_player()
  var mode = mode_of(taps(["Aim", "Fire", "Map"]), together: [[1, 2]])
  mode.pins[job(1)] = sip
  mode.pins[:pause] = lip
  expect pin_obstacle(player, mode, job(2), stick) == "Needs a switch"
  expect pin_obstacle(player, mode, job(2), sip) == "Aim is pinned here"
  expect pin_obstacle(player, mode, job(2), puff) == "Doesn't combine with Sip, where Aim is pinned"
  expect pin_obstacle(player, mode, job(2), head) is none
  expect pin_obstacle(player, mode, job(3), sip) is none
  expect pin_obstacle(player, mode, job(3), lip) == "Pause is pinned here"
}

test "a pin is offered just when it can be kept along with all the others" {
  set_time_limit(300s)
  var rng = random.new(each(0..100))
  player = Player { ..sample_player(), layer_limit: 1 + rng.below(3) }
  var shown = propose(player, random_ordinary_mode(edit rng))
  jobs = shown.mode.jobs() + [Job.pause]
  for _ in 0..12 {
    (chosen, input) = (jobs[rng.below(jobs.size)], InputId(1 + rng.below(8)))
    after = propose(player, with_pin(shown, chosen, input))
    keeps_all = after.pairing_of(chosen)?.input == input
      and not after.unplaced().any(it => after.mode.pins.has(it))
    expect (pin_obstacle(player, shown.mode, chosen, input) is none) == keeps_all
    if keeps_all { shown = after }
  }
}

test "a pin's side effects are told" {
  var mode = mode_of(taps(["Aim", "Fire"]), together: [[1, 2]])
  before = propose(small_player(), mode)
  mode.pins[job(1)] = head
  expect side_effects(before, propose(small_player(), mode), except: job(1))
    == ["Fire moved to Sip."]
  mode.pins[job(1)] = puff
  expect side_effects(before, propose(small_player(), mode), except: job(1))
    == ["Pause moved to Sip.", "Fire is now unplaced."]
}

// How he performs a job: so many presses of Next layer, and then an input.
fn way_to(layout: Layout, wanted: Job) -> (Int, InputId)? {
  for layer in 0..layout.layer_count {
    for input, _ in layout.player.inputs {
      if layout.job_at(layer, input) == wanted { return (layer, input) }
    }
  }

  none
}

test "the side effects name just the other actions that he can't perform as he did" {
  set_time_limit(120s)
  var rng = random.new(each(0..60))
  mode = random_ordinary_mode(edit rng)
  before = propose(sample_player(), mode)
  moved = job(2 + rng.below(mode.actions.size - 1))
  after = propose(sample_player(), with_pin(before, moved, InputId(2 + rng.below(7))))
  sentences = side_effects(before, after, except: moved)
  for other in mode.jobs().filter(it => it != moved) {
    is_told = sentences.any(it => it.starts_with("{mode.name_of(other)} "))
    expect is_told == (way_to(before, other) is some(way) and way_to(after, other) != way)
  }
}

const block = Action { name: "Block", gesture: :hold, may_toggle: false }

test "what a hold keeps from a long press says so, and so does the hold" {
  player = Player { ..three_switch_player(), layer_limit: 1 }
  var mode = mode_of([block] + taps(["A", "B", "C", "D"]))
  mode.pins[job(1)] = head
  expect reasons(player, mode) == [
    "Every other input is taken, and holding Head switch for Block would set off D on its long press.",
  ]
  mode.pins[:pause] = long(player, head)
  expect reasons(player, mode) == [
    "It's pinned to Head switch, and holding Head switch for Block would set off Pause on its long press.",
  ]
  expect reasons(one_switch_player(), mode_of([block])) is [only]
    and only.ends_with("A switch that's held can't have a long press on that layer.")
}

test "an action that's needed constantly says why its pin on a long press can't be kept" {
  var mode = move_and_attack()
  mode.pins[job(2)] = long(one_switch_player(), puff)
  expect reasons(one_switch_player(), mode) == [
    "It needs a short press, since it's needed constantly, but it's pinned to Puff (long press).",
  ]
}

test "a pin that makes a toggle of a hold says so" {
  player = three_switch_player()
  var mode = ordinary_mode("Sprint", [])
  mode.pins[job(1)] = head
  before = propose(player, mode)
  after = propose(player, with_pin(before, :pause, long(player, head)))
  expect side_effects(before, after, except: Job.pause) == ["Sprint is now a toggle."]
  expect side_effects(after, before, except: Job.pause) == ["Sprint is now held."]
}

test "an unticked long press is suggested only when the switches have run out" {
  player = three_switch_player(long_presses: [])
  expect long_presses_to_suggest(propose(player, adventure())) == [sip, puff, head]
  expect long_presses_to_suggest(propose(three_switch_player(long_presses: [sip]), adventure()))
    == [puff, head]
  expect long_presses_to_suggest(propose(three_switch_player(), adventure())).is_empty()
  expect long_presses_to_suggest(propose(player, move_and_attack())).is_empty()

  // Here it's a pair that he lacks.
  together = mode_of(taps(["Jump", "Dodge"]), together: [[1, 2]])
  for are_paired in [true, false] {
    layout = propose(two_switch_player(are_paired).without_long_presses(), together)
    expect long_presses_to_suggest(layout).is_empty() != are_paired
  }
}
