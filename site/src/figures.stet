// Measures a layout: how much it places, and how close it stays to his habits.
import ./layout { Layout, Pairing }
import ./needs { habit_for }
import ./player { InputId }

pub type Familiarity = usual | moved_from(InputId) | no_habit

pub fn familiarity(layout: Layout, pairing: Pairing) -> Familiarity {
  action = layout.mode.action(pairing.job) else return :no_habit
  habit = habit_for(layout.player, action) else return :no_habit
  if habit == pairing.input { :usual } else { :moved_from(habit) }
}

// `placed` and `required` count Pause with the mode's actions.
pub data Summary { placed: Int, required: Int, habits_kept: Int, habits: Int, toggles: Int }

pub fn summary_of(layout: Layout) -> Summary {
  unplaced = layout.unplaced()
  required = layout.mode.actions.size + 1
  actions =
    (layout.pairings.map(it => it.job) + unplaced).filter_map(job => layout.mode.action(job))
  Summary {
    placed: required - unplaced.size,
    required,
    habits_kept: layout.pairings.count(it => familiarity(layout, it) == :usual),
    habits: actions.count(action => habit_for(layout.player, action) is not none),
    toggles: layout.pairings.count(it => layout.is_toggle(it.job)),
  }
}
