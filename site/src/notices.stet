// Tells him what a change did to his locked games. The change may be a whole backup, in which an id
// or a position can stand for something else. So this goes by names, as his sheets do.
import ./comparing { is_marked_as_changed, reads_alike }
import ./game { Game }
import ./game_layouts { layouts_without_reasons }
import ./layout { Layout }
import ./locking { unlocked }
import ./side_effects { side_effects }
import ./wording { listed }
import ./workspace { Workspace }

// Any more could push a notice off the screen, along with its button.
const most_details = 5

// The second kind stays until he dismisses it.
pub type Notice = unlocked(Text) | changed(Text)

// What a game's modes were and are, with each input under the name that it has now.
data Change { game: Text, before: List<Layout>, after: List<Layout> }

// What became of a locked game, if there's anything to tell.
type Fate =
  | gone(game: Text)
  | still_locked(Change)
  | unlocked(Change)
  // A mode has changed, and by more than a click on Unlock.
  | unlocked_and_altered(Change)

// Tells what became of each game that was locked `before`.
pub fn lock_notices(before: Workspace, after: Workspace) -> List<Notice> {
  // He's told nothing only if each is still there and locked, and all its modes read as they did.
  claim if result.is_empty() {
    every was in before.games {
      if was.is_locked() { lives_on(was, before, after) }
    }
  }

  // And he's never told anything if each of them has stayed so.
  claim if every at, was in before.games { not was.is_locked() or has_stayed(at, before, after) } {
    result.is_empty()
  }

  var fates = List<Fate>()
  for at, was in before.games {
    invariant if fates.is_empty() {
      every done in before.games[..at] {
        if done.is_locked() { lives_on(done, before, after) }
      }
    }

    invariant fates.is_empty() or any done in 0..at {
      before.games[done].is_locked() and not has_stayed(done, before, after)
    }

    if not was.is_locked() { continue }
    fate = match heir_of(at, before.games, after.games) {
      some(now) => fate_of(was, now, before, after)
      none => some(Fate.gone(was.name))
    }

    if fate is some(news) { fates.push(news) }
  }

  notices_of(fates)
}

spec fn lives_on(was: Game, before: Workspace, after: Workspace) -> Bool {
  any now in after.games { is_as_it_was(was, now, before, after) }
}

// Whether the game at a position is as it was, under its own name, or in its own place under a new
// one. This doesn't ask `heir_of`, so that a slip there can't hide.
spec fn has_stayed(at: Int, before: Workspace, after: Workspace) -> Bool {
  require 0 <= at < before.games.size

  was = before.games[at]
  if any now in after.games { now.name == was.name } {
    every now in after.games {
      now.name != was.name or is_as_it_was(was, now, before, after)
    }
  } else {
    after.games.get(at) is some(now)
      and is_as_it_was(was, now, before, after)
      and every other in before.games { other.name != now.name }
  }
}

// Whether a game is still locked, and none of its modes has changed.
spec fn is_as_it_was(was: Game, now: Game, before: Workspace, after: Workspace) -> Bool {
  player = before.player.with_new_names_from(after.player)
  now.is_locked()
    and all_read_alike(
      layouts_without_reasons(player, was),
      layouts_without_reasons(after.player, now),
    )
}

spec fn all_read_alike(before: [Layout], after: [Layout]) -> Bool {
  every was in before {
    any now in after { reads_alike(was, now) }
  }
    and every now in after {
      any was in before { reads_alike(was, now) }
    }
}

// The game with the same name, or else a locked one that has its place under a new name.
fn heir_of(at: Int, before: [Game], after: [Game]) -> read Game? {
  name = before[at].name
  if after.get(at)?.name == name { return after[at] }
  if after.find_where(it => it.name == name) is some(found) { return after[found] }
  other = try after.get(at)
  if other.is_locked() and before.all(it => it.name != other.name) { other } else { none }
}

// `was` is a locked game of `before`, and `now` is its heir in `after`.
fn fate_of(was: Game, now: Game, before: Workspace, after: Workspace) -> Fate? {
  claim (result is none) == is_as_it_was(was, now, before, after)

  change = Change {
    game: now.name,
    before: layouts_without_reasons(before.player.with_new_names_from(after.player), was),
    after: layouts_without_reasons(after.player, now),
  }

  has_changed = not change.modes().is_empty()
  if not now.is_locked() {
    is_just_unlocked = before.player == after.player and unlocked(was) == now
    is_altered = has_changed and not is_just_unlocked
    return if is_altered { :unlocked_and_altered(change) } else { :unlocked(change) }
  }

  if not has_changed { return none }

  // With both a new name and new layouts, nothing says that it's the same game.
  if now.name == was.name { :still_locked(change) } else { :gone(was.name) }
}

fn notices_of(take fates: List<Fate>) -> List<Notice> {
  claim result.is_empty() == (old fates).is_empty()

  var notices = List<Notice>(), changes = List<Change>(), gone = List<Text>()
  for fate in take fates {
    match take fate {
      :gone(game) => gone.push(game)
      :still_locked(change) => changes.push(change)
      :unlocked(change) => notices.push(:unlocked(unlocked_text(change)))
      :unlocked_and_altered(change) => notices.push(:changed(unlocked_text(change)))
    }
  }

  // Each would take a click to dismiss, so several games share one.
  if not changes.is_empty() { notices.push(:changed(changed_text(changes))) }
  if not gone.is_empty() { notices.push(:changed(gone_text(gone))) }
  notices
}

fn unlocked_text(change: Change) -> Text { "{change.game} is unlocked. {change.summary()}" }

fn gone_text(games: [Text]) -> Text {
  words = if games.size == 1 { "was locked, and has" } else { "were locked, and have" }
  "{listed(games)} {words} been replaced or removed."
}

fn changed_text(changes: [Change]) -> Text {
  if changes is [only] {
    return "{only.game} is still locked, but {only.summary()}{only.details()}"
  }

  // A sheet doesn't name a mode that's as he locked it, such as one that Undo has brought back.
  are_marked = changes.all(change => change.modes().all(name => {
    change.after.any(it => it.mode.name == name and is_marked_as_changed(it))
  }))

  places = if are_marked {
    "Their sheets say where."
  } else {
    changes.map(it => "{it.game}: {listed(it.modes())}.").join(" ")
  }

  "{listed(changes.map(it => it.game))} are still locked, but have changed. {places}"
}

// The names of the modes that have changed, gone or come.
fn Change.modes(self) -> List<Text> {
  claim result.is_empty() == all_read_alike(@before, @after)

  var names =
    @before.filter(was => not @after.any(now => reads_alike(was, now))).map(it => it.mode.name)
  for now in @after {
    if not names.has(now.mode.name) and not @before.any(was => reads_alike(was, now)) {
      names.push(now.mode.name)
    }
  }

  names
}

fn Change.summary(self) -> Text {
  names = @modes()
  "{if names.is_empty() { "No mode" } else { listed(names) }} changed."
}

fn Change.details(self) -> Text {
  var text = "", count = 0
  for name in @modes() {
    was = @before.find_where(it => it.mode.name == name)
    now = @after.find_where(it => it.mode.name == name)
    if was is some(from) and now is some(to) {
      effects = side_effects(@before[from], @after[to])
      count += effects.size
      if not effects.is_empty() { text.add(" {name}: {effects.join(" ")}") }
    } else {
      count += 1
      text.add(" {name} is {if was is none { "new" } else { "gone" }}.")
    }
  }

  if count > most_details { "" } else { text }
}
