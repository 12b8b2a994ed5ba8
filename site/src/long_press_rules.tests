// The rules about long presses, on drawn games with habits, pins and adopted layouts.
import random
import ./adopting { with_usual }
import ./drawing { disturb, game_with_long_presses, mode_of_at_most, pin_in_place, reopened }
import ./game { Job }
import ./layout { Layout }
import ./needs { NamedPairing }
import ./pin_choices { pin_obstacle }
import ./pinning { with_pin }
import ./planner { EarlierModes, propose }
import ./workspace { Workspace }

// What he'd have if he unticked every long press.
fn unticked(take workspace: Workspace) -> Workspace {
  for id in workspace.player.inputs.keys() { workspace.untick_long_press(id) }
  workspace
}

fn first_mode_only(take workspace: Workspace) -> Workspace {
  workspace.game().modes.truncate(1)
  workspace
}

// He has made up to two habits or moves, in any of the modes.
fn with_habits_and_moves(take workspace: Workspace, edit rng: random.Rng) -> Workspace {
  for _ in 0..rng.below(3) {
    workspace.chosen_mode = rng.below(workspace.game().modes.size)
    disturb(edit workspace, edit rng, kinds: [:habit, :move])
  }

  workspace
}

// He may adopt the first mode, then pins some of it in place, and then ticks his long presses.
fn pinned_before_ticking(ticked: Workspace, edit rng: random.Rng) -> Workspace {
  var workspace = unticked(ticked)
  if rng.below(3) == 0 { workspace = with_usual(workspace, reopened(workspace)[0]) }
  for _ in 0..1 + rng.below(4) { pin_in_place(edit workspace, edit rng) }

  workspace.player.inputs = ticked.player.inputs
  workspace
}

// How many pinned actions are left out, then steering ones, and then all.
fn missing(layout: Layout) -> (Int, Int, Int) {
  jobs = layout.unplaced()
  steering = jobs.count(it => layout.mode.action(it)?.gesture == :steer)
  (jobs.count(it => layout.mode.pins.has(it)), steering, jobs.size)
}

// How many of them are kept on every layer, and how often they're all needed.
fn weight_missing(layout: Layout) -> (Int, Int) {
  actions = layout.unplaced().filter_map(it => layout.mode.action(it))
  (actions.count(it => it.is_on_every_layer), actions.sum(it => it.frequency.weight))
}

// Whether Pause alone is on a long press, which an earlier mode has it on, and he has no habit for
// it.
fn just_pause_follows(layout: Layout, earlier: [Layout]) -> Bool {
  [long] = layout.pairings.filter(it => layout.player.is_long_press(it.input)) else return false
  long.job == :pause
    and not layout.player.habits.any(it => it.name == "Pause")
    and earlier.any(it => it.pairing_of(:pause)?.input == long.input)
}

fn expect_no_worse(workspace: Workspace) {
  player = workspace.player
  has_long_habit = player.habits.any(it => player.is_long_press(it.input))
  with_none_ticked = reopened(unticked(workspace))
  layouts = reopened(workspace)
  for at, layout in layouts {
    was = with_none_ticked[at]

    // A pin in place must move nothing, even if it would with none ticked.
    if layout.mode.pinned_in_place.size > was.mode.pinned_in_place.size { return }
    if layout.mode.pins.any((_, input) => player.is_long_press(input)) { continue }
    expect missing(layout) <= missing(was)
    if missing(layout) == missing(was) {
      expect weight_missing(layout).0 <= weight_missing(was).0
      expect (layout.layer_count, weight_missing(layout)) <= (was.layer_count, weight_missing(was))
    }

    gains = missing(layout) < missing(was)
      or (layout.layer_count, weight_missing(layout)) < (was.layer_count, weight_missing(was))
    if not layout.pairings.any(it => player.is_long_press(it.input)) {
      expect layout.pairings == was.pairings and layout.layer_count == was.layer_count
    } else {
      expect gains or has_long_habit or just_pause_follows(layout, layouts[..at])
    }
  }
}

test "no mode is worse off than with none ticked, and one that gains nothing is just as it was" {
  set_time_limit(300s)
  var rng = random.new(each(0..150))
  var workspace = with_habits_and_moves(game_with_long_presses(edit rng), edit rng)
  expect_no_worse(workspace)
}

test "nor is it if he had pinned actions in place, or adopted it, before he ticked any" {
  set_time_limit(300s)
  var rng = random.new(each(0..100))
  var workspace = pinned_before_ticking(game_with_long_presses(edit rng), edit rng)
  expect_no_worse(workspace)
  before = placings(workspace)
  pin_in_place(edit workspace, edit rng)
  expect placings(workspace) == before
}

fn placings(workspace: Workspace) -> List<(Size, List<layout.Pairing>)> {
  reopened(workspace).map(it => (it.layer_count, it.pairings))
}

test "with long presses, a pin in place moves nothing in any mode, and nor does adopting" {
  set_time_limit(300s)
  var rng = random.new(each(0..40))
  var workspace = with_habits_and_moves(game_with_long_presses(edit rng), edit rng)
  (before, at) = (placings(workspace), workspace.chosen_mode)
  for _ in 0..2 {
    pin_in_place(edit workspace, edit rng)
    expect placings(workspace) == before
  }

  workspace = with_usual(workspace, reopened(workspace)[at])
  expect placings(workspace)[at] == before[at]

  // A higher limit replaces it only for something better.
  adopted = reopened(workspace)[at]
  workspace.player.layer_limit = 4
  raised = reopened(workspace)[at]
  expect raised.pairings == adopted.pairings
    or (missing(raised), raised.layer_count, weight_missing(raised))
      < (missing(adopted), adopted.layer_count, weight_missing(adopted))
}

test "with long presses, a higher limit gives more layers only if they place more" {
  set_time_limit(300s)
  var rng = random.new(each(0..60))
  var workspace = with_habits_and_moves(first_mode_only(game_with_long_presses(edit rng)), edit rng)
  expect_layers_only_for_more(workspace)
}

fn expect_layers_only_for_more(take workspace: Workspace) {
  var lower = List<Layout>()
  for limit in 1..=4 {
    workspace.player.layer_limit = limit
    higher = reopened(workspace)[0]

    // The rule leaves out a pin in place that just one of the two limits would displace.
    for it in lower.filter(it => it.mode.pinned_in_place == higher.mode.pinned_in_place) {
      expect higher.layer_count <= it.layer_count or missing(higher) < missing(it)
    }

    lower.push(higher)
  }
}

test "a higher limit adds layers only to place more, even if long presses displace a pin in place" {
  set_time_limit(300s)
  var rng = random.new(each(0..60))
  var workspace = pinned_before_ticking(first_mode_only(game_with_long_presses(edit rng)), edit rng)
  if workspace.mode().adoption is none { expect_layers_only_for_more(workspace) }
}

test "when long presses displace a pin in place, what he adopted is neither replaced nor made up" {
  set_time_limit(300s)
  var rng = random.new(each(0..60))
  var workspace = pinned_before_ticking(first_mode_only(game_with_long_presses(edit rng)), edit rng)
  (entered, before) = (copy workspace.mode(), placings(workspace))
  expect reopened(workspace)[0].mode.with_all_pins_ordinary() == entered.with_all_pins_ordinary()
  pin_in_place(edit workspace, edit rng)
  expect workspace.mode().adoption == entered.adoption and placings(workspace) == before

  // The pins that he has saved are still no worse than with none ticked, under any limit.
  workspace.player.layer_limit = 1 + rng.below(4)
  expect_no_worse(workspace)
}

test "with long presses, a pin is offered just when it can be kept along with all the others" {
  set_time_limit(300s)
  var rng = random.new(each(0..40))
  var workspace = first_mode_only(game_with_long_presses(edit rng))
  var shown = reopened(workspace)[0]
  (player, jobs) = (copy workspace.player, shown.mode.jobs() + [Job.pause])
  for _ in 0..8 {
    (chosen, input) =
      (jobs[rng.below(jobs.size)], player.inputs.key_at(rng.below(player.inputs.size)))
    workspace.change_mode(mode => mode = with_pin(shown, chosen, input))
    after = reopened(workspace)[0]
    keeps_all = after.pairing_of(chosen)?.input == input and missing(after).0 == 0
    expect (pin_obstacle(player, shown.mode, chosen, input) is none) == keeps_all
    if keeps_all { shown = after }
  }
}

test "in a mode that needs no long press, Pause follows wherever a habit would take it" {
  set_time_limit(300s)
  var rng = random.new(each(0..150))
  var player = game_with_long_presses(edit rng).player
  player.forget_habit("Pause")
  mode = mode_of_at_most(2 + rng.below(player.inputs.size), edit rng)
  longs = player.inputs.keys().filter(id => player.is_long_press(id))
  if longs.is_empty() or propose(player, mode).uses_long_press() { return }

  long = longs[rng.below(longs.size)]
  earlier = EarlierModes { shown: [NamedPairing { name: "Pause", input: long }] }
  followed = propose(player, mode, earlier: earlier)
  player.set_habit("Pause", long)
  if propose(player, mode).pairing_of(:pause)?.input == long {
    expect followed.pairing_of(:pause)?.input == long
  }
}
