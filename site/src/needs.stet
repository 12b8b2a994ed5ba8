// What makes one pairing better than another. The costs only matter beside each other: a habit
// counts for most, then avoiding a toggle, then matching the game's other modes, and then effort.
// A long press costs more than any effort, and more than a later layer would.
import ./fit { fit_of, may_use }
import ./game { Action, Frequency, Job, Mode, pause }
import ./layering { Group }
import ./names { is_same_name }
import ./player { InputId, Player, usual_input }

const broken_habit_cost = 300
const broken_habit_cost_by_use = 40
pub const toggle_cost = 150
const differs_between_modes_cost = 120
const effort_cost = 6
const layer_cost = 25
const long_press_cost = 60

pub data Choice { input: InputId, cost: Int }

// A job, as the search sees it.
pub data Need {
  job: Job,
  // The inputs that it may use, from the best to the worst.
  choices: List<Choice>,
  // How much is lost if it gets none of them.
  importance: Int,
  frequency: Int,
  is_on_every_layer: Bool,
  is_held: Bool,
  may_toggle: Bool,
}

// The input that he'd reach for without thinking, if there is one.
pub fn habit_for(player: Player, action: Action) -> InputId? {
  if usual_input(player.habits, action.name) is some(input) { return input }
  usual_input(player.habits, action.feels_like)
}

// Where an action is in one of the game's earlier modes. Modes share only their actions' names.
pub data NamedPairing { name: Text, input: InputId }

fn input_named(pairings: [NamedPairing], name: Str) -> InputId? {
  pairings.first_where(it => is_same_name(it.name, name))?.input
}

// The long press that Pause follows an earlier mode onto, if he has no pin or habit for it.
pub fn followed_press(player: Player, mode: Mode, earlier: [NamedPairing]) -> InputId? {
  if mode.pins.has(:pause) or habit_for(player, pause) is not none { return none }
  input_named(earlier.filter(it => player.is_long_press(it.input)), pause.name)
}

// Has one for Pause, for each action, and for Next layer if he allows layers. `earlier` has the
// pairings of the game's earlier modes.
pub fn needs_of(player: Player, mode: Mode, earlier: [NamedPairing]) -> List<Need> {
  var jobs = [Job.pause] + mode.jobs()
  if player.layer_limit > 1 { jobs.push(:next_layer) }
  jobs.map(job => need_of(player, mode, earlier, job))
}

pub fn need_of(player: Player, mode: Mode, earlier: [NamedPairing], job: Job) -> Need {
  action = mode.action(job) else panic("the job comes from this mode")
  frequency = action.frequency.weight
  followed = if job == :pause { followed_press(player, mode, earlier) } else { none }
  habit = if followed is none { habit_for(player, action) } else { followed }
  earlier_input = input_named(earlier, action.name)

  // An action that has a habit isn't sent to a long press just because it's needed less.
  lateness = if habit is none { frequency } else { Frequency.often.weight }
  var choices = List<Choice>()
  for id, input in player.inputs {
    if not may_use(player, mode, job, id) { continue }
    var cost = effort_cost * input.effort.weight * frequency
    if habit is not none and habit != id {
      cost += broken_habit_cost + broken_habit_cost_by_use * frequency
    }

    if habit != id and fit_of(player, mode, job, id) == :toggle { cost += toggle_cost }
    if habit != id and input.is_long_press() { cost += long_press_cost * lateness * lateness }
    if earlier_input is some(was) and differs(player, was, id) {
      cost += differs_between_modes_cost
    }

    choices.push(Choice { input: id, cost })
  }

  choices.sort_by(choice => choice.cost)
  Need {
    job,
    choices,
    importance: importance_of(mode, job),
    frequency,
    is_on_every_layer: action.is_on_every_layer,
    is_held: action.gesture == :hold,
    may_toggle: action.may_toggle,
  }
}

// An earlier mode may say which long press an action gets, but never draws it off a short one.
fn differs(player: Player, earlier: InputId, input: InputId) -> Bool {
  input != earlier and (player.is_long_press(input) or not player.is_long_press(earlier))
}

// How much is lost if a job gets no input. Each power of `step` outweighs all that's below it in
// the whole mode: Pause, then a pin, then an action that's kept on every layer, and then steering.
pub fn importance_of(mode: Mode, job: Job) -> Int {
  step = Frequency.constantly.weight * mode.actions.size + 1
  :action(id) = job else return step.pow(4)
  action = mode.actions[id]
  own = action.frequency.weight + (if is_main_steering(mode, job) { step } else { 0 })
  if mode.pins.has(job) { return step.pow(3) + own }

  // It takes the room of one action on each layer, so by its frequency it would be the first to go.
  if action.is_on_every_layer { return step.pow(2) + own }
  own
}

// He can't play a game that he can't move in. Steering that's rarely needed is an ordinary action.
pub fn is_main_steering(mode: Mode, job: Job) -> Bool {
  mode.action(job) is some(action) and action.gesture == :steer and action.frequency != :rarely
}

// Each combination has to be on one layer, and so does each job. The busiest come first.
pub fn groups_of(mode: Mode, needs: [Need]) -> List<Group> {
  positions = List.filled_by(needs.size, at => Int(at))
  combined = mode.combinations.map(it => positions.filter(at => it.has(needs[at].job)))
  var groups = combined.map(jobs => group_of(needs, jobs))
  for at in positions { groups.push(group_of(needs, [at])) }

  groups.sorted_by(group => -group.cost)
}

// The square makes it worth breaking a habit to keep a constant action on the main layer.
fn group_of(needs: [Need], jobs: [Int]) -> Group {
  frequency = jobs.map(at => needs[at].frequency).min() else 0
  Group { jobs, cost: layer_cost * frequency * frequency }
}
