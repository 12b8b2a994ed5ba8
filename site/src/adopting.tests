import random
import ./fixtures { random_mode, random_player }
import ./game { Action }
import ./needs { habit_for }
import ./pinning { with_pin }
import ./planner { propose }
import ./workspaces { disturb, random_workspace, reopened }

test "once a layout is adopted, each of its pairings is usual, and his other habits are as they were" {
  set_time_limit(120s)
  var rng = random.new(each(0..200))
  player = random_player(edit rng, 5 + rng.below(4))
  var mode = random_mode(edit rng, 3 + rng.below(4))
  for id in mode.actions.keys() {
    if rng.below(2) == 0 { mode.actions[id].feels_like = "ACTION {rng.below(6)}" }
  }

  layout = propose(player, mode)
  usual = adopted(layout)
  for pairing in layout.pairings {
    expect mode.action(pairing.job) is some(action) and habit_for(usual, action) == pairing.input
  }

  placed = layout.pairings.map(it => mode.name_of(it.job))
  for habit in player.habits { expect placed.has(habit.name) or usual.habits.has(habit) }
}

test "whatever came before, an adopted layout stays until he changes what it was made from" {
  set_time_limit(300s)
  var rng = random.new(each(0..150))
  var workspace = random_workspace(edit rng)
  at = rng.below(workspace.game().modes.size)
  workspace.chosen_mode = at
  for _ in 0..rng.below(4) {
    earlier = reopened(workspace)[at]
    if rng.below(2) == 0 {
      disturb(edit workspace, earlier, edit rng)
    } else {
      pin_in_place(edit workspace, earlier, edit rng)
    }
  }

  approved = reopened(workspace)[at]
  workspace = with_usual(workspace, approved)
  expect workspace.mode().pins == approved.mode.pins
  for _ in 0..4 {
    shown = reopened(workspace)[at]
    expect shown.pairings == approved.pairings and shown.layer_count == approved.layer_count
    expect missing_habits(shown).is_empty()
    match rng.below(4) {
      0 => {
        workspace.game().name = "Renamed"
        workspace.add_game("Another")
        workspace.change_mode(mode => _ = mode.add_action(Action { name: "Jump" }))
        (workspace.chosen_game, workspace.chosen_mode) = (0, at)
      }
      1 => {
        newer = shown.mode.pins.keys().first_where(it => not approved.mode.pins.has(it))
        if newer is some(job) { workspace.change_mode(mode => mode.unpin(job)) }
      }
      else => pin_in_place(edit workspace, shown, edit rng)
    }
  }
}

fn pin_in_place(edit workspace: Workspace, shown: Layout, edit rng: random.Rng) {
  pairing = shown.pairings[rng.below(shown.pairings.size)]
  workspace.change_mode(mode => mode = with_pin(shown, pairing.job, pairing.input))
}
