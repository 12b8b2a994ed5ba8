// Spreads jobs that share inputs over layers. Here a job is just its position in `inputs`, which
// has the input chosen for each so far, or none for one that was left out.
import ./player { InputId }

// Jobs that have to be on one layer. `cost` is what it costs for each press of Next layer that it
// takes to reach them.
pub data Group { jobs: List<Int>, cost: Int }

// `layers` has the jobs of each layer, beginning with the main one.
pub data Layering { layers: List<List<Int>>, cost: Int }

// A job that's held on a switch, and one on that switch's long press.
pub data Overlap { held: Int, long: Int }

// Puts each group on the first layer that has room for it, so the earliest get the main layer. The
// two jobs of each overlap in `apart` never share a layer.
pub fn spread(groups: [Group], inputs: [InputId?], apart: [Overlap] = []) -> Layering {
  var layers: List<List<Int>> = [[]], cost = 0
  for group in groups {
    at = layers.find_where(layer => group.jobs.all(job => has_room(layer, job, inputs, apart)))
      else layers.size
    if at == layers.size { layers.push([]) }
    for job in group.jobs {
      if input_of(job, inputs) is not none and not layers[at].has(job) { layers[at].push(job) }
    }

    cost += at * group.cost
  }

  Layering { layers, cost }
}

// An input that has nothing else to do on a layer goes on doing what it does on the main one,
// unless that would bring two jobs of `apart` together.
pub fn Layering.layers_of(self, job: Int, inputs: [InputId?], apart: [Overlap] = []) -> List<Int> {
  var found = List<Int>()
  for at, layer in @layers {
    if layer.has(job) or (@layers[0].has(job) and has_room(layer, job, inputs, apart)) {
      found.push(at)
    }
  }

  found
}

fn has_room(layer: [Int], job: Int, inputs: [InputId?], apart: [Overlap]) -> Bool {
  input = input_of(job, inputs) else return true
  layer.all(other => other == job or inputs[other] != input) and not apart.any(it => {
    (it.held == job and layer.has(it.long)) or (it.long == job and layer.has(it.held))
  })
}

fn input_of(job: Int, inputs: [InputId?]) -> InputId? {
  if job < inputs.size { inputs[job] } else { none }
}
