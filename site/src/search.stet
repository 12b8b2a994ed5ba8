// Chooses an input for each job by a beam search. It decides one job at a time, and carries forward
// only the most promising drafts, so it's quick but may miss the very best answer.
import ./game { Mode }
import ./layering { Group, Layering, spread }
import ./needs { Need, groups_of }
import ./player { InputId, Player }

const drafts_kept = 60

// `inputs` has one for each of `needs`, or none where it was left out. `loss` is the importance of
// all that were left out, and matters before any `cost`.
pub data Answer { needs: List<Need>, inputs: List<InputId?>, layering: Layering, loss: Int }

// The inputs chosen for the first few needs.
data Draft { inputs: List<InputId?> = [], loss: Int = 0, cost: Int = 0 }

// The loss and the cost that a draft would end with, if each need that's left got its best choice.
// Ties go by the inputs alone, so that pinning an action where it is doesn't shuffle the others.
data Outlook { loss: Int, cost: Int, tie_break: List<Int> }
Outlook is Ordered

data Search {
  player: Player,
  needs: List<Need>,
  groups: List<Group>,
  // For each need, the positions of those that are needed together with it.
  partners: List<List<Int>>,
  layer_limit: Int,
}

// Decides the needs in the order that they're given.
pub fn search(player: Player, mode: Mode, needs: [Need], layer_limit: Int) -> Answer {
  positions = List.filled_by(needs.size, at => Int(at))
  partners = needs.map(need => positions.filter(at => mode.needs_together(need.job, needs[at].job)))
  problem = Search { player, needs, groups: groups_of(mode, needs), partners, layer_limit }
  var drafts: List<Draft> = [Draft {}]
  for _ in needs {
    drafts = problem.most_promising(drafts.flat_map(draft => problem.next_drafts(draft)))
  }

  best = drafts.first() else panic("a need can always be left out")
  Answer {
    needs,
    inputs: best.inputs,
    layering: spread(problem.groups, best.inputs),
    loss: best.loss,
  }
}

// Every way to decide the next need, which includes leaving it out.
fn Search.next_drafts(self, draft: Draft) -> List<Draft> {
  at = draft.inputs.size
  var next = List<Draft>()
  for choice in @needs[at].choices {
    if @allows(draft, at, choice.input) {
      next.push(draft.followed_by(choice.input, cost: choice.cost))
    }
  }

  next.push(draft.followed_by(none, loss: @needs[at].importance))
  next
}

fn Draft.followed_by(self, input: InputId?, loss: Int = 0, cost: Int = 0) -> Draft {
  Draft { inputs: @inputs + [input], loss: @loss + loss, cost: @cost + cost }
}

fn Search.allows(self, draft: Draft, at: Int, input: InputId) -> Bool {
  for other, taken in draft.inputs {
    if taken == input and not @may_share(at, other) { return false }
  }

  @partners[at].all(
    other => draft.inputs.get(other) is not some(some(taken)) or @player.can_combine(input, taken)
  )
}

fn Search.may_share(self, a: Int, b: Int) -> Bool {
  @layer_limit > 1 and not @needs[a].is_on_every_layer and not @needs[b].is_on_every_layer
}

fn Search.most_promising(self, take drafts: List<Draft>) -> List<Draft> {
  var ranked = List<(Outlook, Draft)>()
  for draft in take drafts {
    if @outlook(draft) is some(outlook) { ranked.push((outlook, draft)) }
  }

  ranked.sort_with((a, b) => a.0 < b.0)
  ranked.truncate(min(ranked.size, drafts_kept))
  ranked.map(entry => entry.1)
}

// It's none if the draft already takes too many layers.
fn Search.outlook(self, draft: Draft) -> Outlook? {
  layering = spread(@groups, draft.inputs)
  if layering.layers.size > @layer_limit { return none }
  var loss = draft.loss, cost = draft.cost + layering.cost
  for at in draft.inputs.size..@needs.size {
    match @needs[at].choices.first_where(choice => @allows(draft, at, choice.input)) {
      some(choice) => cost += choice.cost
      none => loss += @needs[at].importance
    }
  }

  Outlook {
    loss,
    cost,
    tie_break: draft.inputs.map(input => input.map(id => Int(id)) else Int.max_value()),
  }
}
