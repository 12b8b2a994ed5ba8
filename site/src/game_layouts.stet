// Where the page gets every layout: from the game's lock if it has one, and else from the planner.
import ./game { Game, Job, Mode }
import ./layout { Layout, Pairing, every_layer }
import ./locking { locked_layout, unlocked }
import ./planner { has_pause_if_he_has_a_switch, is_for, propose_all }
import ./player { Player }

// What he's shown for each mode of a game.
pub fn layouts_of(player: Player, game: Game) -> List<Layout> {
  claim result.size == game.modes.size
  claim every at, layout in result { is_for(layout, player, game.modes[at]) }
  claim every layout in result { has_pause_if_he_has_a_switch(layout) }
  claim every at, layout in result { adds_only_reasons(layout, player, game, at) }

  layouts = layouts_without_reasons(player, game)
  if not game.is_locked() or layouts.all(it => it.unplaced().is_empty()) { return layouts }
  proposed = propose_all(player, unlocked(game))
  var explained = List<Layout>()
  for at, layout in layouts { explained.push(with_reasons(layout, proposed[at])) }

  explained
}

// The same pairings, without the slow search for what a lock holds back. Only the reasons for
// unplaced actions need that.
pub fn layouts_without_reasons(player: Player, game: Game) -> List<Layout> {
  claim result.size == game.modes.size
  claim every at, layout in result { is_for(layout, player, game.modes[at]) }
  claim every layout in result { has_pause_if_he_has_a_switch(layout) }
  claim if game.is_locked() {
    every at, mode in game.modes { is_kept(result[at], player, mode) }
  }

  if not game.is_locked() { return propose_all(player, game) }
  var layouts = List<Layout>()
  for mode in game.modes { layouts.push(locked_layout(player, mode)) }

  layouts
}

// A spare input counts for each action that it could take, though unlocking would give it to one.
fn with_reasons(layout: Layout, proposed: Layout) -> Layout {
  claim identical(result, layout.holding_back(result.held_back))

  layout.holding_back(
    layout.unplaced()
      .filter(job => proposed.pairing_of(job) is not none or has_a_spare_input(layout, job))
  )
}

fn has_a_spare_input(layout: Layout, job: Job) -> Bool {
  var trial = layout
  for input, _ in layout.player.inputs {
    if trial.add(Pairing { job, input, layers: every_layer(layout.layer_count) }) { return true }
  }

  false
}

pub spec fn adds_only_reasons(layout: Layout, player: Player, game: Game, at: Int) -> Bool {
  require 0 <= at < game.modes.size

  layouts_without_reasons(player, game) returns _
    and identical(layout, layouts_without_reasons(player, game)[at].holding_back(layout.held_back))
}

pub spec fn is_kept(layout: Layout, player: Player, mode: Mode) -> Bool {
  locked_layout(player, mode) returns _ and identical(layout, locked_layout(player, mode))
}
