// Finds the best answer by trying every one. It's written from the brief, and on purpose shares no
// code with the planner or with Layout.
import ./game { ActionId, Mode }
import ./player { InputId, Player }

// Of the placed actions, those that are `kept` on every layer matter most, and then `steering`
// that's needed more than rarely.
pub data Outcome { kept: Int, steering: Int, placed: Int, layer_count: Int }

pub fn outcome_for(mode: Mode, placed: [ActionId], layer_count: Int) -> Outcome {
  actions = placed.map(id => mode.actions[id])
  Outcome {
    kept: actions.count(it => it.is_on_every_layer),
    steering: actions.count(it => it.gesture == :steer and it.frequency != :rarely),
    placed: placed.size,
    layer_count,
  }
}

data Placement { action: ActionId, input: InputId }

// One number of layers, with the inputs that Pause and Next layer leave over, and the switches
// whose long presses they have.
data Trial {
  player: Player,
  mode: Mode,
  layer_count: Int,
  inputs: List<InputId>,
  never_held: List<InputId>,
}

// The most that can be placed within his limit, and the fewest layers that hold that much.
pub fn best_outcome(player: Player, mode: Mode) -> Outcome {
  var best = Outcome { kept: -1, steering: -1, placed: -1, layer_count: 0 }
  ids = player.inputs.keys()
  switches = ids.filter(id => player.inputs[id].source != :joystick)
  for layer_count in 1..=player.layer_limit {
    for at, pause in switches {
      // Swapping the inputs of Pause and Next layer leaves the same ones over.
      for next in switches[at..].filter(it => (it == pause) == (layer_count == 1)) {
        inputs = ids.filter(id => id != pause and id != next)
        never_held = [pause, next].filter_map(id => player.inputs[id].long_press_of)
        trial = Trial { player, mode, layer_count, inputs, never_held }
        trial.improve(edit best, [], mode.actions.keys())
      }
    }
  }

  best
}

// Tries each input for the first of `rest`, and then leaving it out.
fn Trial.improve(self, edit best: Outcome, placed: [Placement], rest: [ActionId]) {
  at_most = outcome_for(@mode, placed.map(it => it.action) + rest, @layer_count)
  if (at_most.kept, at_most.steering, at_most.placed) <= (best.kept, best.steering, best.placed) {
    return
  }

  action = rest.first() else {
    best = at_most
    return
  }

  for input in @inputs {
    added = Placement { action, input }
    if not @suits(added) or placed.any(other => @clash(added, other)) { continue }
    if @can_layer(placed + [added]) { @improve(edit best, placed + [added], rest[1..]) }
  }

  @improve(edit best, placed, rest[1..])
}

fn Trial.suits(self, placement: Placement) -> Bool {
  action = @mode.actions[placement.action]
  input = @player.inputs[placement.input]
  is_long = input.long_press_of is not none
  can_hold = input.can_hold and not is_long and not @never_held.has(placement.input)
  (action.gesture == :steer) == (input.source == :joystick)
    and (action.gesture != :hold or can_hold or action.may_toggle)
    and not (is_long and action.frequency == :constantly)
}

fn Trial.holds_into(self, a: Placement, b: Placement) -> Bool {
  action = @mode.actions[a.action]
  action.gesture == :hold
    and not action.may_toggle
    and @player.inputs[b.input].long_press_of == a.input
}

fn Trial.need_other_layers(self, a: Placement, b: Placement) -> Bool {
  a.action != b.action and (a.input == b.input or @holds_into(a, b) or @holds_into(b, a))
}

fn Trial.clash(self, a: Placement, b: Placement) -> Bool {
  is_together = @mode.combinations.any(it => it.actions.has(a.action) and it.actions.has(b.action))
  first = @player.inputs[a.input].long_press_of else a.input
  second = @player.inputs[b.input].long_press_of else b.input
  is_pair = @player.pairs.has((first, second)) or @player.pairs.has((second, first))
  (is_together and (first == second or not is_pair))
    or (@need_other_layers(a, b) and [a, b].any(it => @mode.actions[it.action].is_on_every_layer))
}

// Whether each combination, and each action, can be given a layer.
fn Trial.can_layer(self, placed: [Placement]) -> Bool {
  if placed.any(a => placed.count(b => b.input == a.input) > @layer_count) { return false }
  together = @mode.combinations.map(it => placed.filter(one => it.actions.has(one.action)))
  alone = placed.map(one => placed.filter(other => other == one))
  @can_add(together + alone, List.filled(@layer_count, List<Placement>()))
}

fn Trial.can_add(self, groups: [List<Placement>], layers: [List<Placement>]) -> Bool {
  group = groups.first() else return true
  for at, layer in layers {
    if group.any(a => layer.any(b => @need_other_layers(a, b))) { continue }
    var grown: List<List<Placement>> = copy layers
    grown[at].extend(group)
    if @can_add(groups[1..], grown) { return true }
  }

  false
}
