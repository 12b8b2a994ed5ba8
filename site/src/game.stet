// What a game asks for: its modes, their actions, and which of those are needed together.
import json { Json }
import ./layout { Pairing }
import ./lists { has_same_items }
import ./names { unused_number }
import ./player { InputId, Player }

part pin_standing

pub type ActionId = distinct Int
pub ActionId is Json

pub table Gesture | label: Str {
  tap             | "Tap"
  hold            | "Hold"
  steer           | "Steer"
}

pub table Frequency | label: Str   | weight: Int {
  constantly        | "Constantly" | 5
  often             | "Often"      | 3
  rarely            | "Rarely"     | 1
}

pub data Action {
  name: Text,
  gesture: Gesture = :tap,
  frequency: Frequency = :often,
  // Whether a held action may be turned on by one press and off by the next.
  may_toggle: Bool = true,
  is_on_every_layer: Bool = false,
  // The habit to follow if the player has none by this action's own name, or else "".
  feels_like: Text = "",
}

// What an input can be given to do. Pause and Next layer belong to every mode without being listed
// in it, so nobody can forget or remove them.
pub type Job = pause | next_layer | action(ActionId)

pub const pause = Action { name: "Pause", frequency: :rarely, is_on_every_layer: true }
pub const next_layer = Action { name: "Next layer", is_on_every_layer: true }

// Actions that have to be performed at the same time.
pub data Combination { actions: List<ActionId> }

pub fn Combination.has(self, job: Job) -> Bool { job is :action(id) and @actions.has(id) }

pub fn Combination.jobs(self) -> List<Job> { @actions.map(id => Job.action(id)) }

pub data Mode {
  name: Text,
  actions: Map<ActionId, Action> = Map(),
  combinations: List<Combination> = [],
  // pin_standing.stet says what these three mean, and has all the code that changes a standing.
  pins: Map<Job, InputId> = Map(),
  pinned_in_place: List<Job> = [],
  in_place_unticked: List<Job> = [],
  adoption: Adoption? = none,
  lock: Lock? = none,
}

// The layout that a mode keeps while its game is locked. He's shown as much of it as he can do.
pub data Lock {
  layer_count: Size,
  pairings: List<Pairing>,
  // These stay toggles, even once he could hold them.
  toggles: List<Job>,
  // Whether it has changed for good, so that nothing he puts back makes it what he locked.
  has_changed: Bool = false,
}

// A layout that he made his usual one. It stands for as long as all that it was made for does: the
// player with his new habits, and the mode with the pins that the search was told of.
pub data Adoption {
  player: Player,
  actions: Map<ActionId, Action>,
  combinations: List<Combination>,
  pins: Map<Job, InputId>,
  layer_count: Size,
  pairings: List<Pairing>,
}

// One that uses no long press is also his layout with none ticked.
pub fn Adoption.is_for(self, player: Player, mode: Mode) -> Bool {
  uses_none = not @pairings.any(it => @player.is_long_press(it.input))
  (@player.is_same_as(player) or (uses_none and @player.without_long_presses().is_same_as(player)))
    and @actions == mode.actions
    and are_all_in(@combinations, mode.combinations)
    and are_all_in(mode.combinations, @combinations)
    and @pins == mode.pins
}

fn are_all_in(combinations: [Combination], others: [Combination]) -> Bool {
  claim if identical(combinations, others) { result }

  combinations.all(it => others.any(other => has_same_items(it.actions, other.actions)))
}

pub data Game { name: Text, modes: List<Mode> } where not modes.is_empty()

// A game's modes are locked and unlocked together.
pub fn Game.is_locked(self) -> Bool {
  claim result == every mode in @modes { mode.lock is not none }

  @modes.all(mode => mode.is_locked())
}

pub fn Mode.is_locked(self) -> Bool { @lock is not none }

// The mode's own actions, without Pause and Next layer.
pub fn Mode.jobs(self) -> List<Job> { @actions.keys().map(id => Job.action(id)) }

pub fn Mode.action(self, job: Job) -> Action? {
  match job {
    :pause => pause
    :next_layer => next_layer
    :action(id) => @actions.get(id)
  }
}

pub fn Mode.name_of(self, job: Job) -> Text {
  claim job != :pause or result == "Pause"
  claim if job is :action(id) and @actions.get(id) is some(action) { result == action.name }

  @action(job)?.name else "a removed action"
}

pub fn Mode.title_of(self, combination: Combination) -> Text {
  combination.jobs().map(job => @name_of(job)).join(" + ")
}

pub fn Mode.needs_together(self, a: Job, b: Job) -> Bool {
  claim result
    == (a is :action(first) and b is :action(second) and are_together(@combinations, first, second))

  a != b and @combinations.any(combination => combination.has(a) and combination.has(b))
}

spec fn are_together(combinations: [Combination], a: ActionId, b: ActionId) -> Bool {
  a != b and any it in combinations { it.actions.has(a) and it.actions.has(b) }
}

pub fn Mode.add_action(edit self, action: Action) -> ActionId {
  claim not (old @actions).has(result)

  id = ActionId(unused_number(@actions.keys().map(taken => Int(taken))))
  @actions[id] = action
  id
}

// The others in its combinations are still needed together.
pub fn Mode.remove_action(edit self, id: ActionId) {
  claim every a: ActionId {
    every b: ActionId {
      are_together(@combinations, a, b)
        == (a != id and b != id and are_together(old @combinations, a, b))
    }
  }

  @actions.retain((other, _) => other != id)
  @unpin(:action(id))
  for combination in replace(edit @combinations, []) {
    @add_combination(combination.actions.filter(other => other != id))
  }
}

pub fn Mode.find_combination(self, actions: [ActionId]) -> Int? {
  @combinations.find_where(combination => Set.of(combination.actions) == Set.of(actions))
}

// Does nothing if there's only one action, or if the mode already has this combination.
pub fn Mode.add_combination(edit self, actions: [ActionId]) {
  claim every a: ActionId {
    every b: ActionId {
      are_together(@combinations, a, b)
        == (are_together(old @combinations, a, b) or (a != b and actions.has(a) and actions.has(b)))
    }
  }

  if actions.size < 2 or @find_combination(actions) is not none { return }
  @combinations.push(Combination { actions })
}
