// Step 5 gives the jobs their inputs, by a search that may use all the layers that he allows.
part of planner

// What the search makes of these needs, which are those of `needs_of`, or have fewer choices.
fn assign_inputs(player: Player, mode: Mode, needs: [Need]) -> Layout {
  claim identical(result.player, player) and identical(result.mode, mode)
  claim wastes_no_input(result)

  answer = best_answer(player, mode, needs, player.layer_limit)
  var layout = layout_of(player, mode, answer) else Layout.bare(player, mode)

  // The search hasn't been seen to miss a spare input, but nothing proves that it can't.
  layout.use_spare_inputs()
  layout
}

// The search favors whatever it decides first, so if it leaves anything out, it gets other orders.
fn best_answer(player: Player, mode: Mode, needs: [Need], layer_limit: Int) -> Answer {
  combined_first = needs.sorted_by(need => (-combination_count(mode, need), -need.frequency))
  pause_first = combined_first.sorted_by(need => need.job is :action(_))
  modest_first = needs.sorted_by(
    need => (
      -need.importance,
      need.is_on_every_layer,
      combination_count(mode, need),
      need.choices.size,
    )
  )

  var best = search(player, mode, pause_first, layer_limit)
  try_order(edit best, player, mode, combined_first, layer_limit)
  try_order(edit best, player, mode, modest_first, layer_limit)
  last_order = left_out_first(mode, best)
  try_order(edit best, player, mode, last_order, layer_limit)
  best
}

fn try_order(edit best: Answer, player: Player, mode: Mode, order: [Need], layer_limit: Int) {
  if best.loss == 0 { return }
  answer = search(player, mode, order, layer_limit)
  if answer.loss < best.loss { best = answer }
}

// Puts what was left out, and all that's needed with it, ahead of the other actions.
fn left_out_first(mode: Mode, answer: Answer) -> List<Need> {
  jobs = answer.needs.map(it => it.job).filter(job => input_for(answer, job) is none)
  answer.needs.sorted_by(need => {
    is_involved = jobs.any(job => job == need.job or mode.needs_together(job, need.job))
    (need.job is :action(_), not is_involved)
  })
}

fn combination_count(mode: Mode, need: Need) -> Int {
  mode.combinations.count(it => it.has(need.job))
}

fn layout_of(player: Player, mode: Mode, answer: Answer) -> Layout? {
  claim if result is some(made) {
    identical(made.player, player) and identical(made.mode, mode)
  }

  pause = try input_for(answer, :pause)
  layer_count = answer.layering.layers.size
  var layout = if layer_count == 1 {
    try Layout.single(player, mode, pause)
  } else {
    try Layout.layered(player, mode, layer_count, pause, try input_for(answer, :next_layer))
  }

  for at, need in answer.needs {
    if need.job is not :action(_) { continue }
    input = answer.inputs[at] else continue

    // If the search has slipped, the layout refuses the pairing, and lists the action as unplaced.
    _ = layout.add(Pairing {
      job: need.job,
      input,
      layers: answer.layering.layers_of(at, answer.inputs, apart: answer.holds),
    })
  }

  layout
}

fn input_for(answer: Answer, job: Job) -> InputId? {
  answer.inputs[try answer.needs.find_where(need => need.job == job)]
}
