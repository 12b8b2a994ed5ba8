// The pairings for one mode. Every rule of the brief is a claim on Layout, and only this file can
// make or change one, so no mistake in the planner or on the page can produce one that breaks them.
import ./fit { fit_of, may_use, must_be_held, sets_off, suits }
import ./game { ActionId, Adoption, Combination, Job, Mode }
import ./player { InputId, LayerLimit, Player }

part proofs/layout

// Layers are counted from the main one, which is where play starts.
pub const main_layer = 0

// A job keeps the same input on all the layers where it works.
pub data Pairing { job: Job, input: InputId, layers: List<Int> }

pub type Layout {
  pub readonly player: Player,
  pub readonly mode: Mode,
  pub readonly layer_count: Size,
  pub readonly pairings: List<Pairing>,
  // The unplaced actions that could have an input, if the game weren't locked.
  pub readonly held_back: List<Job> = [],
}
  // Actions needed together are never assigned to inputs that he can't combine.
  claim every a in @pairings {
    every b in @pairings {
      if @mode.needs_together(a.job, b.job) { @player.can_combine(a.input, b.input) }
    }
  }
  // Nor are they split up by the layers: there's always one on which they all work.
  claim every combination in @mode.combinations {
    @layer_count == 0 or any layer in 0..@layer_count { is_whole_on(@pairings, combination, layer) }
  }
  // Within one layer, an input has only one job.
  claim every a in @pairings {
    every b in @pairings {
      if a.input == b.input and a.job != b.job {
        every layer in a.layers { not b.layers.has(layer) }
      }
    }
  }
  // An action that has to be held shares no layer with a job on its switch's long press.
  claim every a in @pairings {
    every b in @pairings {
      if sets_off(@player, @mode, a.job, a.input, b.input) {
        every layer in a.layers { not b.layers.has(layer) }
      }
    }
  }
  // A layout is empty only if no input suits Pause.
  claim @layer_count > 0
    or every input, _ in @player.inputs { not may_use(@player, @mode, :pause, input) }
  // Every layer has Pause. If there are several, each has Next layer, which is the way back.
  claim every layer in 0..@layer_count {
    any pairing in @pairings { pairing.job == :pause and pairing.layers.has(layer) }
  }
  claim every layer in 0..@layer_count {
    @layer_count == 1
      or any pairing in @pairings { pairing.job == :next_layer and pairing.layers.has(layer) }
  }
  // There are no more layers than he's willing to keep track of.
  claim @layer_count <= @player.layer_limit
  // An action that he keeps on every layer works on them all.
  claim every pairing in @pairings {
    if @mode.action(pairing.job)?.is_on_every_layer == true {
      every layer in 0..@layer_count { pairing.layers.has(layer) }
    }
  }
  // A job has one input, which fits it, is the one that it's pinned to, and works on a real layer.
  claim every later in 0..@pairings.size {
    every earlier in 0..later { @pairings[earlier].job != @pairings[later].job }
  }
  claim every pairing in @pairings { may_use(@player, @mode, pairing.job, pairing.input) }
  claim every pairing in @pairings {
    any layer in pairing.layers { 0 <= layer < @layer_count }
  }

pub fn every_layer(layer_count: Size) -> List<Int> {
  List.filled_by(layer_count, layer => Int(layer))
}

// Whether all the actions of a combination that have an input work on this layer.
fn is_whole_on(pairings: [Pairing], combination: Combination, layer: Int) -> Bool {
  pairings.all(pairing => not combination.has(pairing.job) or pairing.layers.has(layer))
}

// Only Pause, on the first input that suits it. If none does, the layout has no layers.
pub fn Layout.bare(player: Player, mode: Mode) -> Layout {
  for input, _ in player.inputs {
    if Layout.single(player, mode, input) is some(layout) { return layout }
  }

  Layout { player, mode, layer_count: 0, pairings: [] }
}

// One layer that has only Pause. It's none if Pause can't use that input.
pub fn Layout.single(player: Player, mode: Mode, pause: InputId) -> Layout? {
  claim (result is not none) == may_use(player, mode, :pause, pause)

  if not may_use(player, mode, :pause, pause) { return none }
  pairing = Pairing { job: :pause, input: pause, layers: [main_layer] }
  Layout { player, mode, layer_count: 1, pairings: [pairing] }
}

// Several layers that have only Pause and Next layer. It's none if they can't use those inputs,
// or if that's more layers than he allows.
pub fn Layout.layered(
  player: Player,
  mode: Mode,
  layer_count: Size,
  pause: InputId,
  next_layer: InputId,
) -> Layout? {
  if pause == next_layer or not may_use(player, mode, :pause, pause) { return none }
  if not may_use(player, mode, :next_layer, next_layer) { return none }
  if layer_count < 2 or layer_count > player.layer_limit { return none }
  layers = every_layer(layer_count)
  pairings: List<Pairing> = [
    Pairing { job: :pause, input: pause, layers },
    Pairing { job: :next_layer, input: next_layer, layers },
  ]
  Layout { player, mode, layer_count, pairings }
}

// A layout that was saved. It's none if it breaks a rule, as one that was edited by hand may.
pub fn Layout.restored(
  player: Player,
  mode: Mode,
  layer_count: Size,
  pairings: [Pairing],
) -> Layout? {
  if layer_count < 1 or layer_count > player.layer_limit { return none }
  if not pairings.any(it => it.job == :pause) { return none }
  if layer_count > 1 and not pairings.any(it => it.job == :next_layer) { return none }
  if not pairings.all(it => is_allowed(player, mode, layer_count, it)) { return none }
  if mode.combinations.any(it => first_whole_layer(pairings, it, layer_count) is none) {
    return none
  }

  for at, pairing in pairings {
    if pairings[..at].any(other => clash(player, mode, pairing, other)) { return none }
  }

  Layout { player, mode, layer_count, pairings }
}

// A layout can always be restored, whatever his habits are, under any pins that it keeps.
pub proof fn restores_a_layout(layout: Layout, player: Player, mode: Mode) {
  require identical(player, Player { ..layout.player, habits: player.habits })
  require identical(mode.actions, layout.mode.actions)
  require identical(mode.combinations, layout.mode.combinations)
  require layout.layer_count > 0
  require every it in layout.pairings { may_use(player, mode, it.job, it.input) }
  claim if Layout.restored(player, mode, layout.layer_count, layout.pairings) returns found {
    found is not none
  }
}

// Returns false, and changes nothing, if the pairing would break a rule.
pub fn Layout.add(edit self, pairing: Pairing) -> Bool {
  claim if result { @pairings == old @pairings + [pairing] } else { identical(self, old self) }

  // It refuses a pairing that's on every layer just if the input is ruled out.
  claim if @layer_count > 0 and every layer in 0..@layer_count { pairing.layers.has(layer) } {
    result != is_ruled_out(old self, pairing.job, pairing.input)
  }

  if not is_allowed(@player, @mode, @layer_count, pairing) { return false }
  if @pairings.any(other => clash(@player, @mode, pairing, other)) { return false }
  pairings = @pairings + [pairing]
  if @mode.combinations.any(it => first_whole_layer(pairings, it, @layer_count) is none) {
    return false
  }

  // On every layer, it would have clashed with any pairing that rules it out.
  prove every it in @pairings {
    if every layer in 0..@layer_count { pairing.layers.has(layer) } { share_a_layer(pairing, it) }
  } by {
    meets_every_layer(pairing, it, @layer_count)
  }

  @pairings = pairings
  true
}

// Gives each unplaced action the first spare input that can take it, if there is one.
pub fn Layout.use_spare_inputs(edit self) {
  claim extends(self, old self) and wastes_no_input(self)
  claim if wastes_no_input(old self) { identical(self, old self) }
  claim identical(self, old self) or uses_a_spare_input(self, old self)

  jobs = @unplaced()
  for at, job in jobs {
    invariant every done in jobs[..at] { has_no_spare_input(self, done) }
    invariant identical(self, old self) or uses_a_spare_input(self, old self)

    @use_spare_input(job)
  }
}

fn Layout.use_spare_input(edit self, job: Job) {
  claim extends(self, old self) and has_no_spare_input(self, job)
  claim if has_no_spare_input(old self, job) { identical(self, old self) }
  claim identical(self, old self)
    or any it in @pairings { it.job == job and not is_ruled_out(old self, job, it.input) }

  inputs = @player.inputs.keys()
  for at, input in inputs {
    invariant identical(self, old self)
    invariant @layer_count == 0 or every tried in inputs[..at] { is_ruled_out(self, job, tried) }

    if @pairings.any(it => it.input == input) { continue }
    if @add(Pairing { job, input, layers: every_layer(@layer_count) }) { return }
  }
}

spec fn uses_a_spare_input(layout: Layout, earlier: Layout) -> Bool {
  any it in layout.pairings {
    it.job is :action(_) and not is_ruled_out(earlier, it.job, it.input)
  }
}

spec fn extends(layout: Layout, earlier: Layout) -> Bool {
  identical(layout.player, earlier.player)
    and identical(layout.mode, earlier.mode)
    and layout.layer_count == earlier.layer_count
    and every it in earlier.pairings { layout.pairings.has(it) }
}

// Once Pause is placed, an action is left out only if each input that suits it is taken, or doesn't
// combine with that of an action that's needed with it, or would have a hold set off a long press.
pub spec fn wastes_no_input(layout: Layout) -> Bool {
  every id, _ in layout.mode.actions { has_no_spare_input(layout, :action(id)) }
}

spec fn has_no_spare_input(layout: Layout, job: Job) -> Bool {
  layout.layer_count == 0
    or every input, _ in layout.player.inputs { is_ruled_out(layout, job, input) }
}

spec fn is_ruled_out(layout: Layout, job: Job, input: InputId) -> Bool {
  not suits(layout.player, layout.mode, job, input) or any it in layout.pairings {
    it.job == job
      or it.input == input
      or sets_off(layout.player, layout.mode, job, input, it.input)
      or sets_off(layout.player, layout.mode, it.job, it.input, input)
      or (layout.mode.needs_together(job, it.job)
        and not layout.player.can_combine(input, it.input))
  }
}

// The same pairings under the pins of `pinned`. It's none if they'd move a pinned job, or leave out
// one that was pinned in place, or a Pause that could now be placed.
pub fn Layout.under_pins_of(take self, pinned: Mode) -> Layout? {
  mode = @mode.with_pins_in_place_of(pinned)
  if not @pairings.all(it => may_use(@player, mode, it.job, it.input)) { return none }
  if mode.pinned_in_place.any(job => @pairing_of(job) is none) { return none }
  if @layer_count == 0 and Layout.bare(@player, mode).layer_count > 0 { return none }
  Layout { ..self, mode }
}

// The same pairings, once its pins in place are so only with none ticked.
pub fn Layout.in_place_only_unticked(take self) -> Layout {
  Layout { ..self, mode: @mode.with_in_place_unticked(@mode.pinned_in_place) }
}

// The same pairings, once he has changed his limit to one that still allows them.
pub fn Layout.under_limit(take self, layer_limit: LayerLimit) -> Layout {
  require @layer_count <= layer_limit

  Layout { ..self, player: Player { ..@player, layer_limit } }
}

// The same pairings, once he has ticked the long presses of `player`.
pub fn Layout.with_long_presses_of(take self, player: Player) -> Layout {
  proved require identical(@player, player.without_long_presses())

  if @layer_count == 0 { Layout.bare(player, @mode) } else { Layout { ..self, player } }
}

pub fn Layout.holding_back(take self, held_back: [Job]) -> Layout { Layout { ..self, held_back } }

// What's saved of it, for `restored` to bring back for this player and these pins.
pub fn Layout.adoption(self, player: Player, pins: Map<Job, InputId>) -> Adoption {
  Adoption {
    player,
    actions: @mode.actions,
    combinations: @mode.combinations,
    pins,
    layer_count: @layer_count,
    pairings: @pairings,
  }
}

// Whether a pairing keeps the rules, leaving aside all the others.
fn is_allowed(player: Player, mode: Mode, layer_count: Size, pairing: Pairing) -> Bool {
  may_use(player, mode, pairing.job, pairing.input)
    and pairing.layers.any(layer => 0 <= layer < layer_count)
    and (mode.action(pairing.job)?.is_on_every_layer != true
      or every_layer(layer_count).all(layer => pairing.layers.has(layer)))
}

fn clash(player: Player, mode: Mode, a: Pairing, b: Pairing) -> Bool {
  need_other_layers = a.input == b.input
    or sets_off(player, mode, a.job, a.input, b.input)
    or sets_off(player, mode, b.job, b.input, a.input)
  a.job == b.job
    or (need_other_layers and share_a_layer(a, b))
    or (mode.needs_together(a.job, b.job) and not player.can_combine(a.input, b.input))
}

fn share_a_layer(a: Pairing, b: Pairing) -> Bool { a.layers.any(layer => b.layers.has(layer)) }

fn first_whole_layer(pairings: [Pairing], combination: Combination, layer_count: Size) -> Int? {
  for layer in 0..layer_count {
    if is_whole_on(pairings, combination, layer) { return layer }
  }

  none
}

pub fn Layout.pairing_of(self, job: Job) -> Pairing? {
  @pairings.first_where(pairing => pairing.job == job)
}

// What an input does on a layer.
pub fn Layout.job_at(self, layer: Int, input: InputId) -> Job? {
  claim every pairing in @pairings {
    (result == pairing.job) == (pairing.input == input and pairing.layers.has(layer))
  }

  @pairings.first_where(pairing => pairing.input == input and pairing.layers.has(layer))?.job
}

// A held action is a toggle if he can't hold its input, or if that would set off a long press, or
// if it was locked as one.
pub fn Layout.is_toggle(self, job: Job) -> Bool {
  pairing = @pairing_of(job) else return false
  if fit_of(@player, @mode, job, pairing.input) == :toggle { return true }
  if @mode.action(job)?.gesture != :hold { return false }
  if @mode.lock?.toggles.has(job) == true and not must_be_held(@mode, job) { return true }
  @pairings.any(other => {
    @player.inputs.get(other.input)?.long_press_of == pairing.input
      and share_a_layer(pairing, other)
  })
}

pub fn Layout.toggles(self) -> List<Job> {
  @pairings.map(it => it.job).filter(job => @is_toggle(job))
}

pub fn Layout.uses_long_press(self) -> Bool { @pairings.any(it => @player.is_long_press(it.input)) }

// The first layer on which he can perform a combination. It's none if an action has no input.
pub fn Layout.layer_for(self, combination: Combination) -> Int? {
  claim if result is some(layer) {
    0 <= layer < @layer_count and every id in combination.actions {
      @pairing_of(:action(id)) is some(it) and @job_at(layer, it.input) == Job.action(id)
    }
  }

  claim if result is none and @layer_count > 0 and @mode.combinations.has(combination) {
    any id in combination.actions { @pairing_of(:action(id)) is none }
  }

  if combination.jobs().any(job => @pairing_of(job) is none) { return none }
  first_whole_layer(@pairings, combination, @layer_count)
}

// Lists exactly those of Pause and the mode's actions that have no input.
pub fn Layout.unplaced(self) -> List<Job> {
  claim every job: Job {
    result.has(job) == (is_required(@mode, job) and every it in @pairings { it.job != job })
  }

  required: List<Job> = [:pause]
  (required + @mode.jobs()).filter(job => @pairing_of(job) is none)
}

spec fn is_required(mode: Mode, job: Job) -> Bool {
  job == :pause or (job is :action(id) and mode.actions.has(id))
}

// The harms that must never happen, in terms of what he entered and what his inputs end up doing.
// These use none of the helpers that `add` decides by, so a slip in one of those can't hide.
pub proof fn asks_only_what_he_can_do(layout: Layout, combination: Combination) {
  require layout.mode.combinations.has(combination)

  // He never needs one switch for two things at once, nor two that he hasn't ticked as a pair.
  claim every a in layout.pairings {
    every b in layout.pairings {
      if a.job != b.job and is_member(a.job, combination) and is_member(b.job, combination) {
        are_a_ticked_pair(layout.player, a.input, b.input)
      }
    }
  }

  // He never has to change layers in the middle of a combination.
  claim layout.layer_count == 0 or any layer in 0..layout.layer_count {
    every it in layout.pairings {
      if is_member(it.job, combination) { layout.job_at(layer, it.input) == it.job }
    }
  }
}

spec fn are_a_ticked_pair(player: Player, a: InputId, b: InputId) -> Bool {
  first = player.inputs.get(a)?.long_press_of else a
  second = player.inputs.get(b)?.long_press_of else b
  a != b
    and first != second
    and (player.pairs.has((first, second)) or player.pairs.has((second, first)))
}

// What he's asked to hold is never a long press, nor a switch whose long press does something on
// that layer. Nor does he get out of that by a toggle that the game doesn't allow.
pub proof fn never_holds_into_a_long_press(layout: Layout, layer: Int, input: InputId) {
  claim if layout.job_at(layer, input) is some(job)
      and layout.mode.action(job) is some(action)
      and action.gesture == :hold {
    if layout.is_toggle(job) {
      action.may_toggle
    } else {
      layout.player.inputs.get(input)?.long_press_of is none
        and every long, offered in layout.player.inputs {
          offered.long_press_of != input or layout.job_at(layer, long) is none
        }
    }
  }
}

// He's left without Pause only if he has no switch, or has pinned Pause to something else. The
// planner takes such a pin off first.
pub proof fn has_pause_if_he_can(layout: Layout, input: InputId) {
  require layout.player.inputs.get(input) is some(offered) and offered.source != :joystick
  require not layout.mode.pins.has(:pause) or layout.mode.pins.get(:pause) == input

  claim layout.layer_count > 0 and not layout.unplaced().has(:pause)
}

// An action that he keeps on every layer, such as a game's own Back, has its input to itself. So
// whatever layer he's on, that input does that action.
pub proof fn keeps_in_reach(layout: Layout, id: ActionId) {
  require layout.mode.actions.get(id)?.is_on_every_layer == true

  claim layout.unplaced().has(:action(id)) or any input, _ in layout.player.inputs {
    every layer in 0..layout.layer_count { layout.job_at(layer, input) == Job.action(id) }
  }
}

pub proof fn never_moves_a_pin(layout: Layout, layer: Int, input: InputId) {
  claim if layout.job_at(layer, input) is some(job) and layout.mode.pins.get(job) is some(pin) {
    input == pin
  }
}

spec fn is_member(job: Job, combination: Combination) -> Bool {
  any id in combination.actions { job == Job.action(id) }
}
