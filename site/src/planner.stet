// Proposes a layout for each mode of a game.
import ./game { Game, Job, Mode }
import ./layout { Layout, Pairing }
import ./needs { Need, need_of }
import ./player { Habit, InputId, Player }
import ./search { Answer, search }

// An action tends to stay on the input that it had in an earlier mode.
pub fn propose_all(player: Player, game: Game) -> List<Layout> {
  var layouts = List<Layout>(), elsewhere = List<Habit>()
  for mode in game.modes {
    layout = propose(player, mode, elsewhere: elsewhere)
    for pairing in layout.pairings {
      elsewhere.push(Habit { name: mode.name_of(pairing.job), input: pairing.input })
    }

    layouts.push(layout)
  }

  layouts
}

// Layers are used only if they find room for more than a single one can.
pub fn propose(player: Player, mode: Mode, elsewhere: [Habit] = []) -> Layout {
  jobs: List<Job> = [:pause]
  needs = (jobs + mode.jobs()).map(job => need_of(player, mode, elsewhere, job))
  var answer = best_answer(player, mode, needs, 1)
  if answer.loss > 0 and player.layer_limit > 1 {
    next_layer = need_of(player, mode, elsewhere, :next_layer)
    layered = best_answer(player, mode, needs + [next_layer], player.layer_limit)
    if layered.loss < answer.loss { answer = layered }
  }

  layout_of(player, mode, answer) else Layout.empty(player, mode)
}

// Pause and Next layer choose first, so that they're sure of an input. They may take one that a
// combination needed, so if anything is left out, the combinations get a turn at choosing first.
fn best_answer(player: Player, mode: Mode, needs: [Need], layer_limit: Int) -> Answer {
  combined_first =
    needs.sorted_by(need => (-mode.combinations.count(it => it.has(need.job)), -need.frequency))
  pause_first = combined_first.sorted_by(need => need.job is :action(_))
  first = search(player, mode, pause_first, layer_limit)
  if first.loss == 0 { return first }
  second = search(player, mode, combined_first, layer_limit)
  if second.loss < first.loss { second } else { first }
}

fn layout_of(player: Player, mode: Mode, answer: Answer) -> Layout? {
  pause = try input_for(answer, :pause)
  layer_count = answer.layering.layers.size
  var layout = if layer_count == 1 {
    try Layout.single(player, mode, pause)
  } else {
    try Layout.layered(player, mode, layer_count, pause, try input_for(answer, :next_layer))
  }

  for at, need in answer.needs {
    if need.job is not :action(_) { continue }
    input = answer.inputs[at] else continue

    // If the search has slipped, the layout refuses the pairing, and lists the action as unplaced.
    _ = layout.add(Pairing {
      job: need.job,
      input,
      layers: answer.layering.layers_of(at, answer.inputs),
    })
  }

  layout
}

fn input_for(answer: Answer, job: Job) -> InputId? {
  answer.inputs[try answer.needs.find_where(need => need.job == job)]
}
