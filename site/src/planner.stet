// Proposes a layout for each mode of a game.
import ./crowding { crowded_out, is_always_crowded_out }
import ./fit { may_use }
import ./game { Game, Job, Mode }
import ./layout {
  Layout, Pairing, has_pause_if_he_can, only_long_presses_are_spare, restores_a_layout,
  restores_without_long_presses, wastes_no_input,
}
import ./needs { Need, followed_press, habit_for, importance_of, is_main_steering, need_of }
import ./player { Habit, InputId, LayerLimit, Player }
import ./search { Answer, search }

part displaced
part long_presses
part proofs/displaced
part proofs/long_presses
part proofs/planner

// Where each action is in the game's earlier modes, and where it would be with no long press
// ticked. A mode that uses none follows the second, so that it's laid out just as it would be then.
pub data Elsewhere { shown: List<Habit> = [], unticked: List<Habit> = [] }

pub data Proposal { layout: Layout, unticked: List<Habit> }

pub fn propose_all(player: Player, game: Game) -> List<Layout> {
  claim result.size == game.modes.size
  claim every at, layout in result { is_for(layout, player, game.modes[at]) }
  claim every layout in result { wastes_no_input(layout) }
  claim every layout in result { has_pause_if_he_has_a_switch(layout) }

  proposals_for(player, game).map(it => it.layout)
}

// An action tends to stay on the input that it had in an earlier mode.
pub fn proposals_for(player: Player, game: Game) -> List<Proposal> {
  claim result.size == game.modes.size
  claim every at, it in result { is_for(it.layout, player, game.modes[at]) }
  claim every at, mode in game.modes { is_proposed(result, at, player, mode) }
  claim every it in result { wastes_no_input(it.layout) }
  claim every it in result { has_pause_if_he_has_a_switch(it.layout) }

  var proposals = List<Proposal>()
  for mode in game.modes {
    proposals.push(proposal_for(player, mode, elsewhere_from(proposals)))
  }

  proposals
}

pub fn proposal_for(player: Player, mode: Mode, elsewhere: Elsewhere) -> Proposal {
  layout = propose(player, mode, elsewhere: elsewhere)
  unticked = unticked_habits(layout, elsewhere)
  Proposal { layout, unticked }
}

pub fn elsewhere_from(proposals: [Proposal]) -> Elsewhere {
  Elsewhere {
    shown: proposals.flat_map(it => habits_in(it.layout)),
    unticked: proposals.flat_map(it => it.unticked),
  }
}

// Where each action is in a layout, by name.
pub fn habits_in(layout: Layout) -> List<Habit> {
  layout.pairings.map(it => Habit { name: layout.mode.name_of(it.job), input: it.input })
}

// Whether the proposal at a position is the one for a mode after those before it.
pub spec fn is_proposed(proposals: [Proposal], at: Int, player: Player, mode: Mode) -> Bool {
  require 0 <= at < proposals.size

  elsewhere_from(proposals[..at]) returns _
    and proposal_for(player, mode, elsewhere_from(proposals[..at])) returns _
    and identical(proposals[at], proposal_for(player, mode, elsewhere_from(proposals[..at])))
}

// Any pin that the search is told of can change its whole answer. So it isn't told of those that
// were made in place, for as long as it keeps them anyway. Once it doesn't, they're ordinary pins.
pub fn propose(player: Player, mode: Mode, elsewhere: Elsewhere = Elsewhere {}) -> Layout {
  claim is_for(result, player, mode)
  claim wastes_no_input(result)
  claim has_pause_if_he_has_a_switch(result)
  claim result.mode.stale_pins(player).is_empty()
  claim every job in result.mode.pinned_in_place { result.pairing_of(job) is not none }

  wanted = mode.without_stale_pins(player)
  first = arrange(player, wanted.without_pins_in_place(), elsewhere)
  proof wastes_none_under_more_pins(first, wanted)
  layout = first.under_pins_of(wanted)
    else arrange(player, with_ordinary_pins(player, wanted, elsewhere), elsewhere)
  proof only_a_stale_pin_costs_pause(layout)
  layout
}

pub spec fn has_pause_if_he_has_a_switch(layout: Layout) -> Bool {
  every _, input in layout.player.inputs {
    input.source == :joystick or (layout.layer_count > 0 and layout.pairing_of(:pause) is not none)
  }
}

// A higher limit gives more layers only if they place more actions, more pins or more steering.
// This leaves out the case where just one of the two limits would displace a pin in place, with
// long presses or without, and a layout that he adopted under a limit above the lower one.
pub proof fn adds_a_layer_only_for_more(
  player: Player,
  mode: Mode,
  elsewhere: Elsewhere,
  layer_limit: LayerLimit,
) {
  require layer_limit < player.layer_limit

  claim if propose(player, mode, elsewhere: elsewhere) returns higher
      and propose(Player { ..player, layer_limit }, mode, elsewhere: elsewhere) returns lower
      and higher.mode.pinned_in_place == lower.mode.pinned_in_place
      and higher.mode.in_place_unticked == lower.mode.in_place_unticked
      and higher.mode.without_pins_in_place() returns told
      and not has_adopted_above(player, told, layer_limit) {
    higher.layer_count <= lower.layer_count
      or left_out(higher) < left_out(lower)
      or pins_left_out(higher) < pins_left_out(lower)
      or steering_left_out(higher) < steering_left_out(lower)
  }

  is_arranged_from_its_own_mode(player, mode, elsewhere)
  is_arranged_from_its_own_mode(Player { ..player, layer_limit }, mode, elsewhere)
  if propose(player, mode, elsewhere: elsewhere) returns higher
      and higher.mode.without_pins_in_place() returns told
      and not has_adopted_above(player, told, layer_limit) {
    arrangement_beats_each_lower_limit(player, told, elsewhere, layer_limit)
  }
}

// He may have adopted it before he ticked any long press.
spec fn has_adopted_above(player: Player, told: Mode, lower_limit: LayerLimit) -> Bool {
  unticked = told.noting(told.in_place_unticked, []).without_pins_in_place()
  is_adopted_above(player.without_long_presses(), unticked, lower_limit)
    or (told.in_place_unticked.is_empty() and is_adopted_above(player, told, lower_limit))
}

spec fn is_adopted_above(player: Player, mode: Mode, lower_limit: LayerLimit) -> Bool {
  mode.adoption is some(adoption)
    and lower_limit < adoption.player.layer_limit <= player.layer_limit
    and adoption.is_for(Player { ..player, layer_limit: adoption.player.layer_limit }, mode)
}

spec fn left_out(layout: Layout) -> Int { layout.unplaced().size }

spec fn pins_left_out(layout: Layout) -> Int {
  layout.unplaced().count(job => layout.mode.pins.has(job))
}

spec fn steering_left_out(layout: Layout) -> Int {
  layout.unplaced().count(job => is_main_steering(layout.mode, job))
}

spec fn is_no_worse(a: Layout, b: Layout) -> Bool {
  (pins_left_out(a), steering_left_out(a), left_out(a), a.layer_count)
    <= (pins_left_out(b), steering_left_out(b), left_out(b), b.layer_count)
}

// Layout's claims speak of its own copies of the player and the mode. This says that those are what
// he entered, with every pin that isn't stale, whether or not the search was told of it.
pub spec fn is_for(layout: Layout, player: Player, mode: Mode) -> Bool {
  wanted = mode.without_stale_pins(player)
  identical(layout.player, player) and identical(layout.mode, Mode {
    ..wanted,
    pinned_in_place: layout.mode.pinned_in_place,
    in_place_unticked: layout.mode.in_place_unticked,
  })
}

// A search will spend a layer to save a little effort, so its answer has to beat the lower limits'.
fn plan(player: Player, mode: Mode, elsewhere: [Habit]) -> Layout {
  claim identical(result.player, player) and identical(result.mode, mode)
  claim wastes_no_input(result)

  if adopted_layout(player, mode) is some(layout) { return layout }
  if player.layer_limit == 1 { return searched(player, mode, elsewhere) }
  stricter = Player { ..player, layer_limit: player.layer_limit - 1 }

  // Searches are slow, so the likelier winner goes first, and the other is skipped if it can't win.
  surplus = crowded_out(stricter, mode)
  if surplus.is_empty() {
    lower = plan(stricter, mode, elsewhere).under_limit(player.layer_limit)
    if lower.unplaced().is_empty() { return lower }
    better_of(lower, searched(player, mode, elsewhere))
  } else {
    higher = searched(player, mode, elsewhere)
    if is_sure_to_win(higher, surplus) { return higher }
    better_of(plan(stricter, mode, elsewhere).under_limit(player.layer_limit), higher)
  }
}

// New habits can lead a search somewhere else, so a layout that he has adopted takes its place.
fn adopted_layout(player: Player, mode: Mode) -> Layout? {
  claim if result is some(layout) {
    identical(layout.player, player) and identical(layout.mode, mode) and wastes_no_input(layout)
  }

  adoption = try mode.adoption
  if not adoption.is_for(player, mode) { return none }
  var layout = try Layout.restored(player, mode, adoption.layer_count, adoption.pairings)

  // There are none to use, unless a backup was edited by hand.
  layout.use_spare_inputs()
  layout
}

// Whether `better_of` would choose this over any layout that leaves out as much as `surplus`.
fn is_sure_to_win(layout: Layout, surplus: [Int]) -> Bool {
  claim if result { leaves_out_less(layout, surplus) }

  (pins, steering, actions, _, loss) = rank(layout)
  pins == 0 and steering == 0 and actions < surplus.size and loss <= surplus.sum()
}

spec fn leaves_out_less(layout: Layout, surplus: [Int]) -> Bool {
  pins_left_out(layout) == 0 and steering_left_out(layout) == 0 and left_out(layout) < surplus.size
}

// Chooses between the layouts under a lower and a higher limit. Habits and effort have no say.
fn better_of(take lower: Layout, take higher: Layout) -> Layout {
  claim is_no_worse(result, old lower)

  if loss_of(higher) <= loss_of(lower) and rank(higher) < rank(lower) { higher } else { lower }
}

// Whether `a` places less than `b`, or as much on more layers.
pub fn is_worse(a: Layout, b: Layout) -> Bool {
  claim if result { is_no_worse(b, a) } else { is_no_worse(a, b) }

  rank(a) > rank(b)
}

// Lower is better, so a layer has to find room for more pins, or else more steering or actions.
fn rank(layout: Layout) -> (Int, Int, Int, Int, Int) {
  jobs = layout.unplaced()
  pins = jobs.count(job => layout.mode.pins.has(job))
  steering = jobs.count(job => is_main_steering(layout.mode, job))
  (pins, steering, jobs.size, layout.layer_count, loss_of(layout))
}

pub fn loss_of(layout: Layout) -> Int {
  layout.unplaced().sum(job => importance_of(layout.mode, job))
}

// What the search makes of all the layers that he allows. `short_actions` keeps every long press
// from all but Pause.
fn searched(player: Player, mode: Mode, elsewhere: [Habit], short_actions: Bool = false) -> Layout {
  claim identical(result.player, player) and identical(result.mode, mode)
  claim wastes_no_input(result)

  var jobs = [Job.pause] + mode.jobs()
  if player.layer_limit > 1 { jobs.push(:next_layer) }
  var needs = jobs.map(job => need_of(player, mode, elsewhere, job))
  for edit need in needs {
    if short_actions and need.job != :pause {
      need.choices.retain(it => not player.is_long_press(it.input))
    }
  }

  answer = best_answer(player, mode, needs, player.layer_limit)
  var layout = layout_of(player, mode, answer) else Layout.bare(player, mode)

  // The search hasn't been seen to miss a spare input, but nothing proves that it can't.
  layout.use_spare_inputs()
  layout
}

// The search favors whatever it decides first, so if it leaves anything out, it gets other orders.
fn best_answer(player: Player, mode: Mode, needs: [Need], layer_limit: Int) -> Answer {
  combined_first = needs.sorted_by(need => (-combination_count(mode, need), -need.frequency))
  pause_first = combined_first.sorted_by(need => need.job is :action(_))
  modest_first = needs.sorted_by(
    need => (
      -need.importance,
      need.is_on_every_layer,
      combination_count(mode, need),
      need.choices.size,
    )
  )

  var best = search(player, mode, pause_first, layer_limit)
  try_order(edit best, player, mode, combined_first, layer_limit)
  try_order(edit best, player, mode, modest_first, layer_limit)
  last_order = left_out_first(mode, best)
  try_order(edit best, player, mode, last_order, layer_limit)
  best
}

fn try_order(edit best: Answer, player: Player, mode: Mode, order: [Need], layer_limit: Int) {
  if best.loss == 0 { return }
  answer = search(player, mode, order, layer_limit)
  if answer.loss < best.loss { best = answer }
}

// Puts what was left out, and all that's needed with it, ahead of the other actions.
fn left_out_first(mode: Mode, answer: Answer) -> List<Need> {
  jobs = answer.needs.map(it => it.job).filter(job => input_for(answer, job) is none)
  answer.needs.sorted_by(need => {
    is_involved = jobs.any(job => job == need.job or mode.needs_together(job, need.job))
    (need.job is :action(_), not is_involved)
  })
}

fn combination_count(mode: Mode, need: Need) -> Int {
  mode.combinations.count(it => it.has(need.job))
}

fn layout_of(player: Player, mode: Mode, answer: Answer) -> Layout? {
  claim if result is some(made) {
    identical(made.player, player) and identical(made.mode, mode)
  }

  pause = try input_for(answer, :pause)
  layer_count = answer.layering.layers.size
  var layout = if layer_count == 1 {
    try Layout.single(player, mode, pause)
  } else {
    try Layout.layered(player, mode, layer_count, pause, try input_for(answer, :next_layer))
  }

  for at, need in answer.needs {
    if need.job is not :action(_) { continue }
    input = answer.inputs[at] else continue

    // If the search has slipped, the layout refuses the pairing, and lists the action as unplaced.
    _ = layout.add(Pairing {
      job: need.job,
      input,
      layers: answer.layering.layers_of(at, answer.inputs, apart: answer.holds),
    })
  }

  layout
}

fn input_for(answer: Answer, job: Job) -> InputId? {
  answer.inputs[try answer.needs.find_where(need => need.job == job)]
}
