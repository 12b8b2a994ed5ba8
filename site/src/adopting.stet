// Turns a layout's pairings into the player's habits.
import ./figures { familiarity }
import ./game { Mode }
import ./layout { Layout, Pairing, has_no_layer_without_a_switch, places_nothing }
import ./locking { unlocked }
import ./names { is_same_name }
import ./planner {
  EarlierModes, earlier_modes, is_proposed, is_worse, proposals_for, propose, propose_all,
  proposes_what_was_adopted,
}
import ./player { Habit, Player, usual_input }
import ./workspace { Workspace }

part proofs/adopting

// The habits that he lacks, if this layout is to be his usual one.
pub fn missing_habits(layout: Layout) -> List<Habit> {
  lacking = layout.pairings.filter(it => needs_a_habit(layout, it))
  lacking.map(it => Habit { name: layout.mode.name_of(it.job), input: it.input })
}

// An action that only feels like a habit needs one of its own if that habit is about to move.
fn needs_a_habit(layout: Layout, pairing: Pairing) -> Bool {
  if familiarity(layout, pairing) != :usual { return true }
  action = layout.mode.action(pairing.job) else panic("the job comes from this layout")
  usual_input(layout.player.habits, action.name) is none and layout.pairings.any(other => {
    is_same_name(layout.mode.name_of(other.job), action.feels_like)
      and familiarity(layout, other) != :usual
  })
}

pub fn adopted(layout: Layout) -> Player {
  claim identical(result, Player { ..layout.player, habits: result.habits })

  var player = layout.player
  for habit in missing_habits(layout) { player.set_habit(habit.name, habit.input) }

  player
}

// What he has after "Make this my usual", while `shown` is the open mode's layout.
pub fn with_usual(take workspace: Workspace, shown: Layout) -> Workspace {
  at = workspace.mode_index()
  is_held = not workspace.game().is_locked() or may_outlast_its_lock(workspace, shown)
  workspace.player = adopted(shown)
  if is_held {
    workspace.game().modes[at] = held_mode(shown, workspace.player)
  }

  workspace
}

// Without the lock he'd never have seen a worse layout, so unlocking mustn't leave him with it.
fn may_outlast_its_lock(workspace: Workspace, shown: Layout) -> Bool {
  proposed = propose_all(workspace.player, unlocked(workspace.game()))
  not is_worse(shown, proposed[workspace.mode_index()])
}

// It starts from the layout's own copy of the mode, which says what the search was told of.
fn held_mode(shown: Layout, player: Player) -> Mode {
  // A locked layout may leave out a job that was pinned in place.
  are_in_place = shown.mode.pinned_in_place.all(job => shown.pairing_of(job) is not none)
  mode = if are_in_place { shown.mode } else { shown.mode.with_all_pins_ordinary() }
  adoption = shown.adoption(player, mode.without_pins_in_place().pins)
  Mode { ..mode.with_displaced_pins_ordinary(), adoption }
}

// The click changes no pairing, layer or pin in the mode that he's looking at. For a locked game,
// see `a_locked_mode_stays_put`.
pub proof fn adopting_moves_nothing(workspace: Workspace) {
  require not workspace.game().is_locked()

  spec at = workspace.mode_index()
  claim if propose_all(workspace.player, workspace.game()) returns before
      and with_usual(workspace, before[at]) returns usual
      and propose_all(usual.player, usual.game()) returns after {
    usual.mode_index() == at
      and after[at].pairings == before[at].pairings
      and after[at].layer_count == before[at].layer_count
      and identical(after[at].mode.actions, before[at].mode.actions)
      and identical(after[at].mode.pins, before[at].mode.pins)
  }

  if propose_all(workspace.player, workspace.game()) returns shown
      and proposals_for(workspace.player, workspace.game()) returns before
      and with_usual(workspace, shown[at]) returns usual
      and propose_all(usual.player, usual.game()) returns _
      and proposals_for(usual.player, usual.game()) returns after {
    prove is_proposed(before, at, workspace.player, workspace.game().modes[at])
    prove is_proposed(after, at, usual.player, usual.game().modes[at])
    prove identical(usual.game().modes[at], held_mode(before[at].layout, usual.player))
    holds_the_layout(
      workspace.player,
      workspace.game().modes[at],
      earlier_modes(before[..at]),
      usual.player,
      earlier_modes(after[..at]),
    )
  }
}
