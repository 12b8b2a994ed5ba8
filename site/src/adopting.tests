import random
import ./drawing { disturb, game_without_long_presses, pin_in_place, reopened }
import ./fixtures { head, job, lip, mode_of, puff, random_mode, random_player, small_player, taps }
import ./game { Action, Game, Job }
import ./needs { habit_for }
import ./planner { propose }
import ./player { Input }

test "once a layout is adopted, each of its pairings is usual, and his other habits are as they were" {
  set_time_limit(120s)
  var rng = random.new(each(0..200))
  player = random_player(edit rng, 5 + rng.below(4))
  var mode = random_mode(edit rng, 3 + rng.below(4))
  for id in mode.actions.keys() {
    if rng.below(2) == 0 { mode.actions[id].feels_like = "ACTION {rng.below(6)}" }
  }

  layout = propose(player, mode)
  usual = adopted(layout)
  for pairing in layout.pairings {
    expect mode.action(pairing.job) is some(action) and habit_for(usual, action) == pairing.input
  }

  placed = layout.pairings.map(it => mode.name_of(it.job))
  for habit in player.habits { expect placed.has(habit.name) or usual.habits.has(habit) }
}

test "whatever came before, an adopted layout stays until he changes what it was made from" {
  set_time_limit(300s)
  var rng = random.new(each(0..150))
  var workspace = game_without_long_presses(edit rng)
  at = rng.below(workspace.game().modes.size)
  workspace.chosen_mode = at
  for _ in 0..rng.below(4) {
    if rng.below(2) == 0 {
      disturb(edit workspace, edit rng)
    } else {
      pin_in_place(edit workspace, edit rng)
    }
  }

  approved = reopened(workspace)[at]
  workspace = with_usual(workspace, approved)
  expect workspace.mode().pins == approved.mode.pins
  for _ in 0..4 {
    shown = reopened(workspace)[at]
    expect shown.pairings == approved.pairings and shown.layer_count == approved.layer_count
    expect missing_habits(shown).is_empty()
    match rng.below(4) {
      0 => {
        workspace.game().name = "Renamed"
        workspace.add_game("Another")
        workspace.change_mode(mode => _ = mode.add_action(Action { name: "Jump" }))
        (workspace.chosen_game, workspace.chosen_mode) = (0, at)
      }
      1 => {
        newer = shown.mode.pins.keys().first_where(it => not approved.mode.pins.has(it))
        if newer is some(job) { workspace.change_mode(mode => mode.unpin(job)) }
      }
      else => pin_in_place(edit workspace, edit rng)
    }
  }
}

// Takes away something that he has entered, and enters it again, the other way round if it has one.
fn enter_again(edit workspace: Workspace, edit rng: random.Rng) {
  (player, combinations) = (copy workspace.player, copy workspace.mode().combinations)
  match rng.below(5) {
    0 => if not player.pairs.is_empty() {
      (a, b) = player.pairs[rng.below(player.pairs.size)]
      for can_combine in [false, true] { workspace.player.set_combinable(b, a, can_combine) }
    }
    1 => {
      id = player.inputs.key_at(1 + rng.below(player.inputs.size - 1))
      stray = Input { ..player.inputs[id], name: "Stray", can_hold: false }
      _ = workspace.change_input(id, stray, can_long_press: false)
      _ = workspace.change_input(id, player.inputs[id], can_long_press: false)
    }
    2 => {
      habit = player.habits[rng.below(player.habits.size)]
      workspace.player.forget_habit(habit.name)
      workspace.player.set_habit(habit.name, habit.input)
    }
    else => if not combinations.is_empty() {
      at = rng.below(combinations.size)
      workspace.change_mode(
        mode => mode.add_combination(mode.combinations.remove(at).actions.reversed())
      )
    }
  }
}

test "an adopted layout stands whatever he takes away and puts back, in whatever order" {
  set_time_limit(300s)
  var rng = random.new(each(0..60))
  var workspace = game_without_long_presses(edit rng)
  workspace = with_usual(workspace, reopened(workspace)[0])

  // No search lists Pause last, so a fresh proposal can't pass for this one.
  workspace.change_mode(mode => if edit mode.adoption is some(it) { it.pairings.reverse() })
  approved = reopened(workspace)[0]
  expect approved.pairings.last()?.job == Job.pause
  for _ in 0..5 {
    enter_again(edit workspace, edit rng)
    expect reopened(workspace)[0].pairings == approved.pairings
  }
}

// Returns a workspace whose first mode he has made his usual one.
fn adopting_first(player: Player, modes: [Mode]) -> Workspace {
  workspace = Workspace { player, games: [Game { name: "Test", modes }] }
  with_usual(workspace, reopened(workspace)[0])
}

test "a new habit moves an adopted action, and so does adopting another mode" {
  var other = mode_of(taps(["Jump"]))
  other.pins[job(1)] = head
  var workspace = adopting_first(small_player(), [mode_of(taps(["Jump"])), other])
  expect reopened(workspace)[0].pairing_of(job(1))?.input == puff
  if each(true, false) {
    workspace.player.set_habit("Jump", head)
  } else {
    workspace.chosen_mode = 1
    workspace = with_usual(workspace, reopened(workspace)[1])
  }

  expect reopened(workspace)[0].pairing_of(job(1))?.input == head
}

test "an adopted layout that was edited by hand to break a rule is proposed afresh" {
  var workspace =
    adopting_first(small_player(), [mode_of(taps(["Aim", "Fire"]), together: [[1, 2]])])
  before = reopened(workspace)[0]
  var adoption = copy workspace.mode().adoption else panic("it was just adopted")
  match each(0..6) {
    0 => adoption.layer_count = each(0, 2, 9)
    1 => adoption.pairings.retain(it => it.job != :pause)
    2 => adoption.pairings[1].input = lip
    3 => adoption.pairings[1].layers = [1]
    4 => adoption.pairings.push(Pairing { job: job(3), input: lip, layers: [0] })
    else => adoption.pairings.truncate(2)
  }

  workspace.change_mode(mode => mode.adoption = copy adoption)
  expect reopened(workspace)[0].pairings == before.pairings
}
