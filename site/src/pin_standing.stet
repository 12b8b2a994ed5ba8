// Every pin is in `Mode.pins`, and no layout puts its job on another input. But being told of a pin
// can change the search's whole answer, so a pin also has a standing, which says when it's told.
//
// - A pin is *in place* if he made it where the job already was. It's listed in `pinned_in_place`,
//   and the search isn't told of it, for as long as its answer keeps the pin anyway. If a later
//   change would put the job elsewhere, the mode's pins in place are *displaced*.
// - If only long presses displaced them, they're *in place unticked*, and listed in
//   `in_place_unticked`. They're then hidden just from a search that has no long press ticked.
// - Any other pin is *ordinary*, and the search is always told of it.
//
// They're two lists beside the map because that's how his saved work and his backups have them.
part of game

// Makes an ordinary pin, which replaces any that the job had.
pub fn Mode.pin(edit self, job: Job, input: InputId) {
  @unpin(job)
  @pins[job] = input
}

// `input` is the one that the job has, with no pin.
pub fn Mode.pin_in_place(edit self, job: Job, input: InputId) {
  @pinned_in_place.push(job)
  @pins[job] = input
}

pub fn Mode.unpin(edit self, job: Job) {
  @pins.retain((other, _) => other != job)
  @pinned_in_place.retain(other => other != job)
  @in_place_unticked.retain(other => other != job)
}

pub fn Mode.pins_a_long_press(self, player: Player) -> Bool {
  @pins.any((_, input) => player.is_long_press(input))
}

// What the search is told of a mode.
pub fn Mode.without_pins_in_place(self) -> Mode {
  Mode {
    ..self,
    pins: @pins.filter((job, _) => not @pinned_in_place.has(job)),
    pinned_in_place: [],
  }
}

// Puts back what `without_pins_in_place` took from `pinned`.
pub fn Mode.with_pins_in_place_of(self, pinned: Mode) -> Mode {
  Mode { ..self, pins: pinned.pins, pinned_in_place: pinned.pinned_in_place }
}

pub fn Mode.with_all_pins_ordinary(self) -> Mode {
  Mode { ..self, pinned_in_place: [], in_place_unticked: [] }
}

// Those that were in place unticked become ordinary, and the pins in place stay so.
pub fn Mode.with_displaced_pins_ordinary(self) -> Mode { Mode { ..self, in_place_unticked: [] } }

// The pins of these jobs become in place unticked, and all the others ordinary.
pub fn Mode.with_in_place_unticked(self, jobs: [Job]) -> Mode {
  Mode { ..self, pinned_in_place: [], in_place_unticked: jobs }
}

// How its pins stand with no long press ticked, where those that were displaced are still in place.
pub fn Mode.as_with_none_ticked(self) -> Mode {
  Mode { ..self, pinned_in_place: @in_place_unticked, in_place_unticked: [] }
}

// Those of Pause and Next layer that are pinned to something other than a switch. Such a pin would
// cost him the whole mode, or its layers.
pub fn Mode.stale_pins(self, player: Player) -> List<Job> {
  [Job.pause, Job.next_layer].filter(job => {
    @pins.get(job) is some(id) and player.inputs.get(id)?.is_joystick() != false
  })
}

pub fn Mode.without_stale_pins(take self, player: Player) -> Mode {
  // Nothing else changes, and every other pin stays.
  claim identical(result, Mode {
    ..old self,
    pins: result.pins,
    pinned_in_place: result.pinned_in_place,
    in_place_unticked: result.in_place_unticked,
  })

  claim every job: Job { result.pins.get(job) == lasting_pin(player, old self, job) }
  claim result.stale_pins(player).is_empty()

  stale = @stale_pins(player)
  if stale.has(:pause) { @unpin(:pause) }
  if stale.has(:next_layer) { @unpin(:next_layer) }
  self
}

spec fn lasting_pin(player: Player, mode: Mode, job: Job) -> InputId? {
  id = try mode.pins.get(job)
  if job is :action(_) { return id }
  input = try player.inputs.get(id)
  if input.source == :joystick { none } else { id }
}
