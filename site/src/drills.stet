// The things worth rehearsing in a layout, and the next move toward each.
import ./figures { familiarity }
import ./game { Job }
import ./layout { Layout, Pairing, main_layer }
import ./player { InputId }
import ./rehearsal { Rehearsal }
import ./wording { layer_name }

pub type Goal = perform(List<Job>) | pause | reach_main_layer

pub data Drill { title: Text, goal: Goal, first_layer: Int = main_layer }

pub type Move = press(InputId) | release(InputId)

// Each combination that's fully placed, each other action that's somewhere unfamiliar, and then
// getting out of trouble.
pub fn drills_for(layout: Layout) -> List<Drill> {
  mode = layout.mode
  complete = mode.combinations.filter(it => layout.layer_for(it) is not none)
  var drills = complete.map(it => Drill { title: mode.title_of(it), goal: :perform(it.jobs()) })
  for job in mode.jobs() {
    pairing = layout.pairing_of(job) else continue
    if familiarity(layout, pairing) == :usual or complete.any(it => it.has(job)) { continue }
    drills.push(Drill { title: mode.name_of(job), goal: :perform([job]) })
  }

  if layout.layer_count == 1 { drills.push(Drill { title: "Pause", goal: :pause }) }
  for first_layer in 1..layout.layer_count {
    from = layer_name(first_layer)
    drills.push(Drill { title: "Pause from {from}", goal: :pause, first_layer })
    drills.push(Drill { title: "Get back from {from}", goal: :reach_main_layer, first_layer })
  }

  drills
}

pub fn Drill.start(self) -> Rehearsal { Rehearsal { layer: @first_layer } }

pub fn Drill.is_met(self, layout: Layout, rehearsal: Rehearsal) -> Bool {
  match @goal {
    :perform(jobs) => jobs.all(job => rehearsal.active_jobs(layout).has(job))
    :pause => rehearsal.is_paused
    :reach_main_layer => rehearsal.layer == main_layer
  }
}

pub fn Drill.pairings(self, layout: Layout) -> List<Pairing> {
  :perform(jobs) = @goal else return []
  jobs.filter_map(job => layout.pairing_of(job))
}

// Each two switches or joysticks that the drill asks him to combine.
pub fn Drill.input_pairs(self, layout: Layout) -> List<(InputId, InputId)> {
  inputs = @pairings(layout).map(it => layout.player.switch_of(it.input))
  var pairs = List<(InputId, InputId)>()
  for at, first in inputs {
    for second in inputs[at + 1..] { pairs.push((first, second)) }
  }

  pairs
}

// The switches that the drill asks him to long-press, if only to reach its layer.
pub fn Drill.long_pressed(self, layout: Layout) -> List<InputId> {
  var jobs: List<Job> = match @goal {
    :perform(wanted) => wanted
    :pause => [:pause]
    :reach_main_layer => [:next_layer]
  }

  if @pairings(layout).any(it => not it.layers.has(@first_layer)) { jobs.push(:next_layer) }
  inputs = jobs.filter_map(job => layout.pairing_of(job)?.input)
  inputs.filter_map(id => layout.player.inputs[id].long_press_of)
}

// It's none once the goal is met.
pub fn Drill.next_move(self, layout: Layout, rehearsal: Rehearsal) -> Move? {
  if @is_met(layout, rehearsal) { return none }
  if @goal == :pause or rehearsal.is_paused { return press_for(layout, :pause) }
  wanted = @pairings(layout)
  if @goal == :reach_main_layer or wanted.any(it => not it.layers.has(rehearsal.layer)) {
    return press_for(layout, :next_layer)
  }

  stray = rehearsal.held.first_where(input => not wanted.any(it => it.input == input))
  if stray is some(input) { return :release(input) }

  // Toggles come first, since he needn't keep hold of them, and last what he can't keep hold of.
  missing = wanted.filter(it => not rehearsal.active_jobs(layout).has(it.job))
  next = try missing.min_by(it => {
    (not layout.is_toggle(it.job), rehearsal.long_press_on(layout, it.input) is not none)
  })

  :press(next.input)
}

fn press_for(layout: Layout, job: Job) -> Move? { :press(try layout.pairing_of(job)?.input) }
