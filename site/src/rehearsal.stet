// What a game would do with a layout, one press at a time.
import ./game { Job }
import ./layout { Layout, main_layer }
import ./player { InputId }

pub data Rehearsal {
  layer: Int = main_layer,
  held: List<InputId> = [],
  toggled_on: List<Job> = [],
  is_paused: Bool = false,
}

pub type Refusal = has_no_job | is_paused | clashes_with(InputId)

// Pause and Next layer are never refused, since he can let go of everything to reach them.
pub fn Rehearsal.refusal(self, layout: Layout, input: InputId) -> Refusal? {
  job = layout.job_at(@layer, input) else return :has_no_job
  if job is not :action(_) { return none }
  if @is_paused { return :is_paused }
  clash =
    try @held.first_where(other => other != input and not layout.player.can_combine(input, other))
  :clashes_with(clash)
}

pub fn Rehearsal.after_press(take self, layout: Layout, input: InputId) -> Rehearsal {
  if @refusal(layout, input) is not none { return self }
  job = layout.job_at(@layer, input) else return self
  match job {
    :pause => Rehearsal { ..self, held: [], is_paused: not @is_paused }
    :next_layer => Rehearsal { ..self, held: [], layer: layer_after(layout, @layer) }
    :action(_) if layout.is_toggle(job) => Rehearsal {
      ..self,
      toggled_on: flipped(@toggled_on, job),
    }
    :action(_) => Rehearsal { ..self, held: @held.filter(other => other != input) + [input] }
  }
}

pub fn Rehearsal.after_release(take self, input: InputId) -> Rehearsal {
  Rehearsal { ..self, held: @held.filter(other => other != input) }
}

// A switch's long press, if that does something on this layer.
pub fn Rehearsal.long_press_on(self, layout: Layout, switch: InputId) -> InputId? {
  long = try layout.player.long_press_on(switch)
  if layout.job_at(@layer, long) is none { none } else { long }
}

pub fn Rehearsal.active_jobs(self, layout: Layout) -> List<Job> {
  if @is_paused { return [] }
  @toggled_on + @held.filter_map(input => layout.job_at(@layer, input))
}

pub fn layer_after(layout: Layout, layer: Int) -> Int {
  if layer + 1 < layout.layer_count { layer + 1 } else { main_layer }
}

fn flipped(jobs: [Job], job: Job) -> List<Job> {
  if jobs.has(job) { jobs.filter(other => other != job) } else { jobs + [job] }
}

// He's never trapped. Whatever layer he's on and whatever he's holding, one of his own inputs
// pauses at a single press, and one takes him back to the main layer if he keeps pressing it.
pub proof fn is_never_trapped(layout: Layout, start: Rehearsal) {
  require 0 <= start.layer < layout.layer_count
  claim any input, _ in layout.player.inputs {
    start.after_press(layout, input).is_paused != start.is_paused
  }

  claim start.layer == main_layer or any input, _ in layout.player.inputs {
    after_presses(layout, start, input, layout.layer_count - start.layer).layer == main_layer
  }

  if start.layer != main_layer and layout.pairing_of(:next_layer) is some(next) {
    leads_back(layout, start, next.input, layout.layer_count - start.layer)
  }
}

spec fn after_presses(layout: Layout, start: Rehearsal, input: InputId, presses: Int) -> Rehearsal {
  if presses <= 0 {
    start
  } else {
    after_presses(layout, start.after_press(layout, input), input, presses - 1)
  }
}

proof fn leads_back(layout: Layout, start: Rehearsal, input: InputId, presses: Int) {
  require start.layer >= 0 and presses >= 1 and start.layer + presses == layout.layer_count
  require every layer in 0..layout.layer_count { layout.job_at(layer, input) == :next_layer }
  claim after_presses(layout, start, input, presses).layer == main_layer

  if presses > 1 {
    leads_back(layout, start.after_press(layout, input), input, presses - 1)
  }
}
