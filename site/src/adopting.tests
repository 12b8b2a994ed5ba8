import random
import ./fixtures { random_mode, random_player }
import ./needs { habit_for }
import ./planner { propose }

test "once a layout is adopted, each of its pairings is usual, and his other habits are as they were" {
  set_time_limit(120s)
  var rng = random.new(each(0..200))
  player = random_player(edit rng, 5 + rng.below(4))
  var mode = random_mode(edit rng, 3 + rng.below(4))
  for id in mode.actions.keys() {
    if rng.below(2) == 0 { mode.actions[id].feels_like = "ACTION {rng.below(6)}" }
  }

  layout = propose(player, mode)
  usual = adopted(layout)
  for pairing in layout.pairings {
    expect mode.action(pairing.job) is some(action) and habit_for(usual, action) == pairing.input
  }

  placed = layout.pairings.map(it => mode.name_of(it.job))
  for habit in player.habits { expect placed.has(habit.name) or usual.habits.has(habit) }
}
