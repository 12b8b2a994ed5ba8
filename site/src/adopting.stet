// Turns a layout's pairings into the player's habits.
import ./layout { Layout }
import ./player { Habit, Player }
import ./reasons { familiarity }

// The habits that he lacks, if this layout is to be his usual one.
pub fn missing_habits(layout: Layout) -> List<Habit> {
  unfamiliar = layout.pairings.filter(it => familiarity(layout, it) != :usual)
  unfamiliar.map(it => Habit { name: layout.mode.name_of(it.job), input: it.input })
}

pub fn adopted(layout: Layout) -> Player {
  var player = layout.player
  for habit in missing_habits(layout) { player.set_habit(habit.name, habit.input) }

  player
}
