// Keeps a locked game's layouts as they were, as far as he can still play them.
import ./game { Game, Job, Lock, Mode }
import ./layout { Layout, Pairing, every_layer }
import ./needs { importance_of }
import ./planner { loss_of, propose_all }
import ./player { InputId, Player }
import ./reasons { side_effects }
import ./wording { listed }
import ./workspace { Workspace }

// What he's shown for each mode of a game.
pub fn layouts_of(player: Player, game: Game) -> List<Layout> {
  layouts = set_up(player, game)
  if not game.is_locked() or layouts.all(it => it.unplaced().is_empty()) { return layouts }
  proposed = propose_all(player, unlocked(game))
  List.filled_by(layouts.size, at => with_reasons(layouts[at], proposed[at]))
}

// The same, without the search that finds what a lock holds back.
fn set_up(player: Player, game: Game) -> List<Layout> {
  if not game.is_locked() { return propose_all(player, game) }
  game.modes.map(mode => locked_layout(player, mode))
}

// A spare input counts for each action that it could take, though unlocking would give it to one.
fn with_reasons(layout: Layout, proposed: Layout) -> Layout {
  layout.holding_back(
    layout.unplaced()
      .filter(job => proposed.pairing_of(job) is not none or has_a_spare_input(layout, job))
  )
}

fn has_a_spare_input(layout: Layout, job: Job) -> Bool {
  var trial = layout
  for input, _ in layout.player.inputs {
    if trial.add(Pairing { job, input, layers: every_layer(layout.layer_count) }) { return true }
  }

  false
}

// Locks the open game as he sees it.
pub fn lock_game(edit workspace: Workspace) {
  for at, layout in set_up(workspace.player, workspace.game()) {
    workspace.game().modes[at].lock = lock_of(layout)
  }
}

pub fn unlock_game(edit workspace: Workspace) { workspace.game() = unlocked(workspace.game()) }

pub fn unlocked(game: Game) -> Game {
  Game { ..game, modes: game.modes.map(mode => Mode { ..mode, lock: none }) }
}

fn lock_of(layout: Layout) -> Lock {
  Lock { layer_count: layout.layer_count, pairings: layout.pairings, toggles: layout.toggles() }
}

// Saves what's left of each lock. Otherwise a new input could get the id of one that he has
// removed, and its jobs with it.
pub fn settle_locks(edit workspace: Workspace) {
  for edit game in workspace.games {
    if game.is_locked() {
      game.modes = game.modes.map(mode => settled(workspace.player, mode))
    }
  }
}

fn settled(player: Player, mode: Mode) -> Mode {
  now = lock_of(locked_layout(player, mode))

  // One that changed earlier differs by that mark alone, and so keeps it.
  Mode { ..mode, lock: Lock { ..now, has_changed: mode.lock != now } }
}

// The rules on Layout outrank a lock, so this is all that's left of it that keeps them.
fn locked_layout(player: Player, entered: Mode) -> Layout {
  lock = entered.lock else panic("the game is locked")
  mode = entered.without_stale_pins(player)
  if Layout.restored(player, mode, lock.layer_count, lock.pairings) is some(whole) { return whole }
  if input_in(lock, :pause) is some(own) and remains(player, mode, lock, own) is some(rest) {
    return rest
  }

  // Pause is placed whenever he has a switch, so it takes the one that costs least.
  choices = player.inputs.keys().filter_map(input => remains(player, mode, lock, input))
  choices.min_by(it => (loss_of(it), -it.layer_count)) else Layout.bare(player, mode)
}

// What he can still do of a lock, with Pause on this input. It's none if Pause can't use that.
fn remains(player: Player, mode: Mode, lock: Lock, pause: InputId) -> Layout? {
  layer_count = min(lock.layer_count, player.layer_limit)
  layered = match input_in(lock, :next_layer) {
    some(next) => Layout.layered(player, mode, layer_count, pause, next)
    none => none
  }

  var layout = layered else try Layout.single(player, mode, pause)

  // The layout refuses what would break a rule, so the most important actions go in first.
  for job in mode.jobs().sorted_by(job => -importance_of(mode, job)) {
    was = lock.pairings.first_where(it => it.job == job) else continue
    layers = was.layers.filter(layer => layer < layout.layer_count)
    _ = layout.add(Pairing { ..was, layers })
  }

  layout
}

fn input_in(lock: Lock, job: Job) -> InputId? {
  lock.pairings.first_where(it => it.job == job)?.input
}

pub type Notice = unlocked(Text) | changed(Text)

// Tells what became of each game that was locked `before`.
pub fn lock_notices(before: Workspace, after: Workspace) -> List<Notice> {
  before.games.filter(game => game.is_locked()).filter_map(was => {
    now = try after.games.first_where(game => game.name == was.name)
    notice_for(now, set_up(before.player, was), set_up(after.player, now))
  })
}

fn notice_for(game: Game, before: [Layout], after: [Layout]) -> Notice? {
  var names = List<Text>(), details = List<Text>()
  for at, was in before {
    now = after.get(at) else break
    if plays_alike(was, now) { continue }
    names.push(now.mode.name)
    effects = side_effects(was, now)
    if not effects.is_empty() { details.push(" {now.mode.name}: {effects.join(" ")}") }
  }

  modes = if names.is_empty() { "No mode" } else { listed(names) }
  if not game.is_locked() {
    return :unlocked("{game.name} is unlocked. {modes} changed.")
  }

  if names.is_empty() { return none }
  :changed("{game.name} is still locked, but {modes} changed.{details.join("")}")
}

// Whether the adapter would be set up in the same way for both.
pub fn plays_alike(a: Layout, b: Layout) -> Bool {
  a.layer_count == b.layer_count
    and a.pairings.all(it => b.pairings.has(it) and a.is_toggle(it.job) == b.is_toggle(it.job))
    and b.pairings.all(it => a.pairings.has(it))
}
