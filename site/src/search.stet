// Chooses an input for each job by a beam search. It decides one job at a time, and carries forward
// only the most promising drafts, so it's quick but may miss the very best answer.
import ./game { Mode }
import ./layering { Group, Layering, Overlap, spread }
import ./needs { Need, groups_of, toggle_cost }
import ./player { InputId, Player }

// These are shared among the jobs, so a small mode is searched more widely than a large one.
const drafts_in_all = 1_200

// `inputs` has one for each of `needs`, or none where it was left out. `holds` has the overlaps
// whose held job didn't become a toggle.
pub data Answer {
  needs: List<Need>,
  inputs: List<InputId?>,
  layering: Layering,
  holds: List<Overlap>,
  loss: Int,
}

// Lower is better. `loss` is the importance of all that's left out, and matters before any cost.
data Score { loss: Int = 0, cost: Int = 0 }

fn Score.plus(self, other: Score) -> Score {
  Score { loss: @loss + other.loss, cost: @cost + other.cost }
}

// The inputs chosen for the first few needs, and their `score`. The `outlook` adds what their
// layers and toggles cost, and the best that's still open to each need after the next.
data Draft { inputs: List<InputId?> = [], score: Score = Score {}, outlook: Score = Score {} }

// One way to decide the next need of the draft at a position.
data Extension { draft: Int, input: InputId?, score: Score }

data Search {
  needs: List<Need>,
  groups: List<Group>,
  // For each need, the positions of those that are needed together with it.
  partners: List<List<Int>>,
  combinable: Map<InputId, List<InputId>>,
  switch_by_long_press: Map<InputId, InputId>,
  long_press_by_switch: Map<InputId, InputId>,
  layer_limit: Int,
}

// Decides the needs in the order that they're given.
pub fn search(player: Player, mode: Mode, needs: [Need], layer_limit: Int) -> Answer {
  (positions, ids) = (List.filled_by(needs.size, at => Int(at)), player.inputs.keys())
  long_ids = ids.filter(id => player.is_long_press(id))
  problem = Search {
    needs,
    groups: groups_of(mode, needs),
    partners: needs.map(
      need => positions.filter(at => mode.needs_together(need.job, needs[at].job))
    ),
    combinable: Map.of(ids, id => (id, ids.filter(other => player.can_combine(id, other)))),
    switch_by_long_press: Map.of(long_ids, id => (id, player.switch_of(id))),
    long_press_by_switch: Map.of(long_ids, id => (player.switch_of(id), id)),
    layer_limit,
  }

  var drafts: List<Draft> = [Draft {}]
  for _ in needs { drafts = problem.next_drafts(drafts) }

  best =
    drafts.min_by(it => (it.outlook.loss, it.outlook.cost)) else panic("a need can be left out")
  overlaps = problem.overlaps(best.inputs)
  layering = problem.layering(best.inputs, overlaps)
  toggles = problem.toggles(layering, overlaps)
  holds = overlaps.filter(it => not toggles.has(it.held))
  Answer { needs, inputs: best.inputs, layering, holds, loss: best.score.loss }
}

// An outlook is slow to work out, so the extensions are ranked by the one that they start from.
fn Search.next_drafts(self, drafts: [Draft]) -> List<Draft> {
  ranked = @extensions(drafts).sorted_by(it => {
    hoped_for = drafts[it.draft].outlook.plus(it.score)
    (hoped_for.loss, hoped_for.cost)
  })

  var kept = List<Draft>()
  for extension in ranked {
    if kept.size > drafts_in_all / @needs.size { break }
    if @extended(drafts[extension.draft], extension) is some(draft) { kept.push(draft) }
  }

  // This order breaks ties, in the next ranking and in the final choice, in favor of the inputs
  // with lower ids. No rule needs it, but any other order would move layouts that he has today.
  kept.sorted_by(draft => draft.inputs.map(input => input.map(id => Int(id)) else Int.max_value()))
}

fn Search.extensions(self, drafts: [Draft]) -> List<Extension> {
  var found = List<Extension>()
  for position, draft in drafts {
    at = draft.inputs.size
    for choice in @needs[at].choices {
      if not @allows(draft.inputs, at, choice.input) { continue }
      found.push(Extension {
        draft: position,
        input: choice.input,
        score: Score { cost: choice.cost },
      })
    }

    found.push(Extension {
      draft: position,
      input: none,
      score: Score { loss: @needs[at].importance },
    })
  }

  found
}

// It's none if that would take too many layers.
fn Search.extended(self, draft: Draft, extension: Extension) -> Draft? {
  inputs = draft.inputs + [extension.input]
  overlaps = @overlaps(inputs)
  layering = @layering(inputs, overlaps)
  if layering.layers.size > @layer_limit { return none }
  score = draft.score.plus(extension.score)
  cost = layering.cost + toggle_cost * @toggles(layering, overlaps).size
  var outlook = score.plus(Score { cost })
  for at in inputs.size + 1..@needs.size { outlook = outlook.plus(@best_open_to(at, inputs)) }

  Draft { inputs, score, outlook }
}

fn Search.overlaps(self, inputs: [InputId?]) -> List<Overlap> {
  var found = List<Overlap>()
  if @switch_by_long_press.is_empty() { return found }
  for held, input in inputs {
    if not @needs[held].is_held { continue }
    long_press = @long_press_by_switch.get(input else continue) else continue
    for long, other in inputs {
      if other == long_press { found.push(Overlap { held, long }) }
    }
  }

  found
}

fn Search.layering(self, inputs: [InputId?], overlaps: [Overlap]) -> Layering {
  spread(@groups, inputs, apart: overlaps.filter(it => not @needs[it.held].may_toggle))
}

// The held jobs that have to be toggles, since they share a layer with their switch's long press.
fn Search.toggles(self, layering: Layering, overlaps: [Overlap]) -> List<Int> {
  var found = List<Int>()
  for it in overlaps {
    do_meet = not @may_share(it.held, it.long)
      or layering.layers.any(layer => layer.has(it.held) and layer.has(it.long))
    if do_meet and not found.has(it.held) { found.push(it.held) }
  }

  found
}

fn Search.best_open_to(self, at: Int, inputs: [InputId?]) -> Score {
  match @needs[at].choices.first_where(choice => @allows(inputs, at, choice.input)) {
    some(choice) => Score { cost: choice.cost }
    none => Score { loss: @needs[at].importance }
  }
}

fn Search.allows(self, inputs: [InputId?], at: Int, input: InputId) -> Bool {
  for other, taken in inputs {
    if taken == input and not @may_share(at, other) { return false }
  }

  for other in @partners[at] {
    if other < inputs.size and inputs[other] is some(taken) and not @combinable[input].has(taken) {
      return false
    }
  }

  @switch_by_long_press.is_empty() or not @sets_off_a_long_press(inputs, at, input)
}

// Whether a job that can't be a toggle would be held where no layer can part it from a long press.
fn Search.sets_off_a_long_press(self, inputs: [InputId?], at: Int, input: InputId) -> Bool {
  twin = @switch_by_long_press.get(input) else (@long_press_by_switch.get(input) else return false)
  is_long = @switch_by_long_press.has(input)
  for other, taken in inputs {
    if taken != twin or @may_share(at, other) { continue }
    on_switch = @needs[if is_long { other } else { at }]
    if on_switch.is_held and not on_switch.may_toggle { return true }
  }

  false
}

fn Search.may_share(self, a: Int, b: Int) -> Bool {
  @layer_limit > 1 and not @needs[a].is_on_every_layer and not @needs[b].is_on_every_layer
}
