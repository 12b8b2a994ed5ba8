part of crowding

spec fn are_pressed(mode: Mode, jobs: [Job]) -> Bool {
  jobs.all_distinct(job => job) and every job in jobs {
    job is :action(id) and mode.actions.get(id) is some(action) and action.gesture != :steer
  }
}

spec fn works_on(layout: Layout, job: Job, layer: Int) -> Bool {
  layout.pairing_of(job) is some(pairing) and pairing.layers.has(layer)
}

spec fn works_below(layout: Layout, job: Job, end: Int) -> Bool {
  any layer in 0..end { works_on(layout, job, layer) }
}

spec fn input_of(layout: Layout, job: Job) -> InputId {
  layout.pairing_of(job)?.input else InputId(0)
}

// How many switches are left on each layer, beside those of Pause and Next layer.
spec fn free_switches(layout: Layout) -> Int {
  layout.player.switches().size - min(layout.layer_count, 2)
}

// The jobs on a layer each take a different switch, so there can't be more of them than switches.
proof fn fit_on_one_layer(layout: Layout, jobs: [Job], layer: Int) {
  require are_pressed(layout.mode, jobs) and 0 <= layer < layout.layer_count
  claim jobs.count(job => works_on(layout, job, layer)) <= free_switches(layout)

  spec own = if layout.layer_count == 1 { [Job.pause] } else { [Job.pause, Job.next_layer] }
  spec working = own + jobs.filter(job => works_on(layout, job, layer))
  prove every job in working { works_on(layout, job, layer) }
  take_a_switch_each(layout, working, layer)
}

proof fn take_a_switch_each(layout: Layout, jobs: [Job], layer: Int) {
  require jobs.all_distinct(job => job)
  require every job in jobs {
    works_on(layout, job, layer) and layout.mode.action(job)?.gesture != :steer
  }

  claim jobs.size <= layout.player.switches().size

  pigeonhole(jobs, job => input_of(layout, job), layout.player.switches())
}

proof fn fit_on_the_layers(layout: Layout, jobs: [Job], end: Int) {
  require are_pressed(layout.mode, jobs) and 0 <= end <= layout.layer_count
  claim jobs.count(job => works_below(layout, job, end)) <= end * free_switches(layout)

  if end > 0 {
    fit_on_the_layers(layout, jobs, end - 1)
    fit_on_one_layer(layout, jobs, end - 1)

    // A job that works on several layers is counted for each, which only overstates the total.
    prove jobs.count(job => works_below(layout, job, end))
      <= jobs.count(job => works_below(layout, job, end - 1))
        + jobs.count(job => works_on(layout, job, end - 1))
  }
}

proof fn works_somewhere(layout: Layout, job: Job) {
  require layout.pairing_of(job) is not none
  claim works_below(layout, job, layout.layer_count)

  if layout.pairing_of(job) is some(pairing)
      and pairing.layers.first_where(it => 0 <= it < layout.layer_count) is some(layer) {
    prove works_on(layout, job, layer)
  }
}

proof fn fit_in_the_room(player: Player, layout: Layout, jobs: [Job]) {
  require identical(layout.player.inputs, player.inputs)
  require layout.layer_count <= player.layer_limit and are_pressed(layout.mode, jobs)
  claim jobs.count(job => layout.pairing_of(job) is not none) <= room_for(player)

  fit_on_the_layers(layout, jobs, layout.layer_count)
  prove every job in jobs {
    if layout.pairing_of(job) is not none { works_below(layout, job, layout.layer_count) }
  } by {
    works_somewhere(layout, job)
  }

  prove layout.layer_count * free_switches(layout) <= room_for(player)
}

proof fn rest_are_unplaced(layout: Layout, jobs: [Job]) {
  require are_pressed(layout.mode, jobs)
  claim if layout.unplaced() returns unplaced {
    jobs.size - jobs.count(job => layout.pairing_of(job) is not none) <= unplaced.size
  }

  if layout.unplaced() returns unplaced {
    pigeonhole(jobs.filter(job => layout.pairing_of(job) is none), job => job, unplaced)
  }
}
