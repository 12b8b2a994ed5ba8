// Tells him what a change did to his locked games.
import ./game { Game }
import ./layout { Layout }
import ./locking { plays_alike, set_up }
import ./reasons { side_effects }
import ./wording { listed }
import ./workspace { Workspace }

// Any more could push a notice off the screen, along with its button.
const most_details = 5

pub type Notice = unlocked(Text) | changed(Text)

// Tells what became of each game that was locked `before`.
pub fn lock_notices(before: Workspace, after: Workspace) -> List<Notice> {
  var notices = List<Notice>(), changed = List<Text>()
  for was in before.games.filter(game => game.is_locked()) {
    now = after.games.first_where(game => game.name == was.name) else continue
    notice = notice_for(now, set_up(before.player, was), set_up(after.player, now)) else continue
    if notice is :changed(_) { changed.push(now.name) }
    notices.push(notice)
  }

  // Each would take a click to dismiss, so several games share one.
  if changed.size < 2 { return notices }
  notices.retain(it => it is :unlocked(_))
  notices.push(
    :changed("{listed(changed)} are still locked, but have changed. Their sheets say where.")
  )
  notices
}

fn notice_for(game: Game, before: [Layout], after: [Layout]) -> Notice? {
  // He's told nothing only if the game is still locked, and no mode has changed.
  claim (result is none)
    == (game.is_locked()
      and every at, was in before { at >= after.size or plays_alike(was, after[at]) })

  var names = List<Text>(), details = List<Text>(), count = 0
  for at, was in before {
    now = after.get(at) else break
    if plays_alike(was, now) { continue }
    names.push(now.mode.name)
    effects = side_effects(was, now)
    count += effects.size
    if not effects.is_empty() { details.push(" {now.mode.name}: {effects.join(" ")}") }
  }

  modes = if names.is_empty() { "No mode" } else { listed(names) }
  if not game.is_locked() {
    return :unlocked("{game.name} is unlocked. {modes} changed.")
  }

  if names.is_empty() { return none }
  if count > most_details { details.clear() }
  :changed("{game.name} is still locked, but {modes} changed.{details.join("")}")
}
