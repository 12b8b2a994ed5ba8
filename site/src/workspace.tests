import random
import ./fixtures { long, with_long_presses }
import ./game { Action }
import ./needs { habit_for }
import ./side_effects { lost_long_presses }

fn actions_of(workspace: Workspace) -> List<Action> {
  workspace.games.flat_map(game => game.modes.flat_map(mode => mode.actions.values()))
}

test "in every game, a habit that's changed takes with it just the actions that feel like it" {
  var rng = random.new(each(0..50))
  var workspace = Workspace.sample()
  habits = copy workspace.player.habits
  names = ["", "Lost"] + habits.map(it => it.name) + habits.map(it => it.name.upper_ascii())
  for edit game in workspace.games {
    for edit mode in game.modes {
      for id in mode.actions.keys() {
        mode.actions[id] = Action {
          name: "Action {Int(id)}",
          feels_like: names[rng.below(names.size)],
        }
      }
    }
  }

  (before, habit) = (copy workspace, habits[rng.below(habits.size)])
  name = [habit.name, habit.name.upper_ascii(), "Renamed"][rng.below(3)]
  input = InputId(1 + rng.below(8))
  workspace.change_habit(habit.name, Habit { name, input })
  for at, was in actions_of(before) {
    follows = was.feels_like.equals_no_case_ascii(habit.name)
    expect habit_for(workspace.player, actions_of(workspace)[at])
      == if follows { some(input) } else { habit_for(before.player, was) }
  }
}

test "in every game, a new joystick loses just its pins of Pause and Next layer" {
  var rng = random.new(each(0..50))
  var workspace = Workspace.sample(), expected = Workspace.sample(), lost = Set<Job>()
  changed = InputId(2 + rng.below(4))
  for game_at, game in Workspace.sample().games {
    for at, mode in game.modes {
      for job in [Job.pause, Job.next_layer, mode.jobs()[1]] {
        input = InputId(2 + rng.below(7))
        workspace.games[game_at].modes[at].pins[job] = input
        if input == changed and job is not :action(_) {
          lost.add(job)
        } else {
          expected.games[game_at].modes[at].pins[job] = input
        }
      }
    }
  }

  switch = Input { name: "Chin", source: :other }
  joystick = Input { ..switch, source: :joystick }
  expect workspace.change_input(changed, switch, can_long_press: false).is_empty()
  expect Set.of(workspace.change_input(changed, joystick, can_long_press: false)) == lost
  expect workspace.games == expected.games
}

test "in every game, a long press that's taken away loses its pins, and nothing else does" {
  (sip, head) = (InputId(3), InputId(4))
  var workspace = Workspace.sample()
  workspace.player = with_long_presses(workspace.player, [sip, head])
  for edit game in workspace.games {
    for edit mode in game.modes { mode.pins[:pause] = long(workspace.player, head) }
  }

  expected = copy workspace.games
  for edit game in workspace.games {
    for edit mode in game.modes { mode.pins[mode.jobs()[2]] = long(workspace.player, sip) }
  }

  before = copy workspace
  match each(0..3) {
    0 => workspace.untick_long_press(sip)
    1 => workspace.remove_input(sip)
    else =>
      _ = workspace.change_input(sip, Input { name: "Sip", source: :sip }, can_long_press: false)
  }

  expect workspace.games == expected
  expect lost_long_presses(before, workspace)
    == ["Soft sip (long press) is gone. The pins for Jump, Back and Brake came off."]
}
