import test_tabs { BrowserTab, css, open_tab, wait }
import ../steps { Step }
import ./visits { carried_away, choose_backup, click_all, saved_backup, saved_sheet }

with test_tabs

const emberfall: List<Text> = ["On foot", "On horseback", "Menus"]
const stays = "This game is locked, so its pairings stay as they are."

fn with_locked(game: Str) -> BrowserTab {
  tab = open_tab("/")
  tab.type("Game", game)
  click_all(tab, ["Setup sheet", "Lock this game"])
  tab
}

// The rows of one mode on the sheet, counting from 1.
fn rows(tab: BrowserTab, mode: Int) -> List<Text> {
  tab.click("Setup sheet")
  columns = tab.count(css(".mode:nth-of-type({mode}) th"))
  tab.texts(css(".mode:nth-of-type({mode}) td")).chunks(columns).map(row => row.join(" | "))
}

fn settings(tab: BrowserTab) -> List<Text> {
  tab.click("Setup sheet")
  tab.texts(css(".mode td"))
}

fn banner(tab: BrowserTab) -> List<Text> { tab.texts(css(".lock-note strong")) }

fn expect_locked(tab: BrowserTab) {
  for step in Step.all[1..] {
    tab.click(step.label)
    expect banner(tab) == [stays]
  }

  expect saved_sheet(tab).lines()[1] == stays
}

test "a lock moves nothing, shows everywhere, lasts, and leaves the other game alone" {
  set_time_limit(120s)
  tab = open_tab("/")
  tab.type("Game", "Switchback Rally")
  rally = saved_sheet(tab)
  tab.type("Game", "Emberfall")
  before = saved_sheet(tab)
  expect not before.contains("locked") and banner(tab).is_empty()
  tab.click("Lock this game")
  expect saved_sheet(tab).replace("{stays}\n", "") == before
  expect_locked(tab)
  tab.reload()
  expect_locked(tab)

  away = carried_away(tab)
  expect_locked(away)
  expect saved_sheet(away) == saved_sheet(tab)

  tab.type("Game", "Switchback Rally")
  expect saved_sheet(tab) == rally and tab.is_visible("Lock this game")
}

test "a new habit moves nothing until he unlocks it, and one Undo brings the lock back" {
  set_time_limit(120s)
  tab = with_locked("Emberfall")
  before = settings(tab)
  click_all(tab, ["My inputs", "Edit the habit Jump"])
  tab.click(css("dialog button", text: "Head switch"))
  tab.click("Save")
  expect settings(tab) == before
  for mode in 1..=2 {
    expect tab.texts(css(".mode:nth-of-type({mode}) li")).has("Jump: Soft sip, not Head switch")
  }

  tab.click("Unlock")
  expect tab.is_visible("Emberfall is unlocked. On foot and On horseback changed.")
  for mode in 1..=2 {
    expect rows(tab, mode).any(it => it.starts_with("Head switch") and it.contains("Jump"))
  }

  tab.click("Undo")
  expect settings(tab) == before and banner(tab) == [stays]
  click_all(tab, ["Undo", "Undo"])
  expect banner(tab).is_empty()
}

test "making another game his usual doesn't move a locked one" {
  set_time_limit(120s)
  tab = with_locked("Emberfall")
  tab.click("New game")
  tab.type("Name", "Clinic")
  click_all(tab, ["Save", "Add an action"])
  tab.type("Name", "Heal")
  click_all(tab, ["Save", "Pairings"])
  expect tab.attribute("Choose an input for Heal", "aria-description") == "Soft puff"
  tab.click("Make this my usual")
  tab.type("Game", "Emberfall")
  expect rows(tab, 1)[1..3] == ["Soft puff | Attack | Sneak (hold)", "Soft sip | Jump | Heal"]
  tab.click("Unlock")
  expect rows(tab, 1)[1..3] == ["Soft puff | Attack | Heal", "Soft sip | Jump | Sneak (hold)"]
}

test "long presses go unused until he unlocks it" {
  set_time_limit(120s)
  tab = with_locked("Emberfall")
  before = saved_sheet(tab)
  tab.click("My inputs")
  for name in ["Head switch", "Soft sip"] {
    click_all(tab, ["Edit {name}", "I can long-press it", "Save"])
  }

  expect saved_sheet(tab) == before and not tab.screen().contains("long press")
  expect rows(tab, 1).has("Head switch | Lock on (hold) | Map")
  tab.click("Pairings")
  expect tab.count(css(".tip")) == 0
  click_all(tab, ["Setup sheet", "Unlock", "Pairings"])
  expect tab.texts(css(".figures dd")) is ["10 of 10", _, "1", _]
}

test "a new switch goes unused, and the action that it could take says why" {
  set_time_limit(120s)
  tab = with_locked("Switchback Rally")
  before = settings(tab)
  tab.click("My inputs")
  others = tab.texts(css(".input-list .input-chip"))
  tab.click("Add an input")
  tab.type("Name", "Cheek switch")
  click_all(tab, ["Other switch", "Save"])
  for other in others { tab.click("Cheek switch with {other}") }

  reason = "The game is locked. Unlocking it may make room."
  expect settings(tab) == before and saved_sheet(tab).contains("  Boost: {reason}\n")
  tab.click("Pairings")
  expect tab.texts(css(".unplaced li")) == ["Boost. {reason}"]
  click_all(tab, ["Setup sheet", "Unlock", "Pairings"])
  expect tab.count(css(".unplaced")) == 0
}

test "a new name shows at once" {
  tab = with_locked("Emberfall")
  click_all(tab, ["My inputs", "Edit Soft puff"])
  tab.type("Name", "Light puff")
  tab.click("Save")
  expect saved_sheet(tab).contains("  Light puff: Attack\n") and banner(tab) == [stays]
}

test "a locked game can't be edited, but it can be rehearsed and made his usual" {
  set_time_limit(120s)
  tab = with_locked("Emberfall")
  before = settings(tab)
  tab.click("The game")
  for button in [
    "Add an action", "Edit Heal", "Add a combination", "Edit Move + Jump", "New mode", "Edit mode",
  ] {
    expect tab.is_disabled(button)
  }

  tab.click("Pairings")
  expect tab.is_disabled("Choose an input for Heal") and tab.is_disabled("Pin Heal")
  tab.click("Rehearse")
  for mode in emberfall {
    tab.click(mode)
    for drill in 0..tab.count(css(".drills button")) {
      if drill > 0 { tab.click("Next drill") }
      while tab.count(css(".hinted")) > 0 { tab.click(css(".hinted")) }
    }

    expect tab.is_visible("That's every drill in this mode.")
  }

  click_all(tab, ["Pairings", "On foot", "Make this my usual", "My inputs"])
  expect tab.texts(css(".habits li")).any(it => it.starts_with("Soft sip") and it.contains("Heal"))
  expect settings(tab) == before and banner(tab) == [stays]
}

test "a finished drill stays done through locking and unlocking" {
  tab = open_tab("/")
  click_all(tab, ["Rehearse", "Mouth joystick", "Soft puff", "Head switch"])
  for button in ["Lock this game", "Unlock"] {
    click_all(tab, ["Setup sheet", button, "Rehearse"])
    expect tab.is_visible("1 of 8 done")
  }

  expect tab.is_visible("Emberfall is unlocked. No mode changed.")
}

const lost_lock_on =
  "Emberfall is still locked, but On foot changed. On foot: Lock on is now unplaced."

test "a pair that's too hard comes out of a locked game, and every tab tells him until he's seen it" {
  set_time_limit(120s)
  (tab, other) = (with_locked("Emberfall"), open_tab("/"))
  before = settings(tab)
  click_all(tab, ["Rehearse", "I can't do Head switch with Soft puff"])
  wait(10m)
  expect tab.is_visible(lost_lock_on) and other.is_visible(lost_lock_on)

  other.reload()
  expect banner(other).join("").starts_with("This game is locked, but On foot had to change")
  tab.click("Undo")
  expect settings(tab) == before and banner(tab) == [stays]
  expect tab.is_visible("Emberfall is still locked, but On foot changed.")
  tab.click("Redo")
  expect other.is_visible(lost_lock_on)
}

test "a lock in one tab closes a form in another" {
  (first, second) = (open_tab("/"), open_tab("/"))
  click_all(first, ["The game", "Edit Heal"])
  click_all(second, ["Setup sheet", "Lock this game"])
  expect not first.is_visible("Cancel") and first.is_disabled("Edit Heal")
}

test "clicking and typing at random never breaks a locked game" {
  set_time_limit(300s)
  tab = with_locked("Emberfall")
  tab.click(each("My inputs", "The game"))
  tab.run_random_steps(40)
}

fn open_backup(tab: BrowserTab, backup: Str) {
  choose_backup(tab, backup)
  tab.click("Replace")
}

// He locked Emberfall, saved the backup that this returns, and unlocked it again.
fn with_backup() -> (BrowserTab, Text) {
  tab = with_locked("Emberfall")
  backup = saved_backup(tab)
  tab.click("Unlock")
  (tab, backup)
}

fn rename_game(tab: BrowserTab, name: Str) {
  click_all(tab, ["The game", "Edit game"])
  tab.type("Name", name)
  tab.click("Save")
}

// Every notice that's showing, whether or not it will last. The newest is first.
fn notices(tab: BrowserTab) -> List<Text> {
  tab.texts(css("[data-kind]")).map(it => it.replace(" ×", ""))
}

// The notices that outlast a long wait, which he then dismisses.
fn take_notices(tab: BrowserTab) -> List<Text> {
  wait(10m)
  lasting = notices(tab)
  for _ in lasting { tab.click(css("[data-kind]:last-child button")) }

  lasting
}

test "a backup that replaces a renamed locked game says so in every tab, and so do Undo and Redo" {
  set_time_limit(120s)
  (tab, backup) = with_backup()
  rename_game(tab, "Emberfall PS5")
  click_all(tab, ["Pairings", "Choose an input for Jump", "Pin to Head switch"])
  click_all(tab, ["Setup sheet", "Lock this game"])
  other = open_tab("/")
  open_backup(tab, backup)
  for (name, next) in [
    ("Emberfall PS5", "Undo"), ("Emberfall", "Redo"), ("Emberfall PS5", "Undo"),
  ] {
    for each_tab in [tab, other] {
      expect take_notices(each_tab) == ["{name} was locked, and has been replaced or removed."]
    }

    tab.click(next)
  }
}

test "a new name for a locked game gives no notice, and nor does a backup that changes nothing" {
  tab = with_locked("Emberfall")
  backup = saved_backup(tab)
  open_backup(tab, backup)
  rename_game(tab, "Emberfall PS5")
  open_backup(tab, backup)
  expect take_notices(tab).is_empty() and banner(tab) == [stays]
}

test "a backup doesn't take one action for another that has replaced it" {
  set_time_limit(120s)
  (tab, backup) = with_backup()
  click_all(tab, ["The game", "Edit Heal", "Remove", "Add an action"])
  tab.type("Name", "Whistle")
  click_all(tab, ["Rarely", "Save", "Setup sheet", "Lock this game"])
  open_backup(tab, backup)
  expect take_notices(tab) == [
    "Emberfall is still locked, but On foot changed. On foot: Map moved to Head switch. Whistle is gone. Heal is on Soft sip.",
  ]
}

test "a backup names a mode that it takes from a locked game, and Undo names it again" {
  set_time_limit(120s)
  (tab, backup) = with_backup()
  click_all(tab, ["The game", "New mode"])
  tab.type("Name", "Swimming")
  click_all(tab, ["Save", "Add an action"])
  tab.type("Name", "Dive")
  click_all(tab, ["Save", "Setup sheet", "Lock this game"])
  open_backup(tab, backup)
  expect take_notices(tab) == ["Emberfall is still locked, but Swimming changed. Swimming is gone."]
  tab.click("Undo")
  expect take_notices(tab) == ["Emberfall is still locked, but Swimming changed. Swimming is new."]
}

test "a backup that unlocks a game and changes it gives a lasting notice, unlike Unlock" {
  set_time_limit(120s)
  tab = open_tab("/")
  backup = saved_backup(tab)
  click_all(tab, ["Choose an input for Map", "Pin to Hard sip", "Setup sheet", "Lock this game"])
  click_all(tab, ["My inputs", "Edit Hard puff", "I can hold it", "Save", "Setup sheet", "Unlock"])
  expect tab.screen().contains("Emberfall is unlocked. On foot") and take_notices(tab).is_empty()
  tab.click("Undo")
  open_backup(tab, backup)
  expect take_notices(tab) == ["Emberfall is unlocked. On foot changed."]
}

fn click_hold(tab: BrowserTab, switch: Str) {
  click_all(tab, ["My inputs", "Edit {switch}", "I can hold it", "Save"])
}

test "a pair that he ticks again mends a locked game, after a reload or a backup, and he's told" {
  set_time_limit(120s)
  tab = with_locked("Emberfall")
  before = saved_sheet(tab)
  click_all(tab, ["My inputs", "Mouth joystick with Soft puff"])
  expect saved_sheet(tab).contains("Unplaced\n  Attack: ")
  if each(true, false) {
    backup = saved_backup(tab)
    click_all(tab, ["Load the example", "Replace"])
    choose_backup(tab, backup)
  }

  tab.reload()
  click_all(tab, ["My inputs", "Mouth joystick with Soft puff"])
  expect take_notices(tab) == ["Emberfall is still locked, but On foot and On horseback changed."]
  expect saved_sheet(tab) == before and banner(tab) == [stays]
}

test "a limit or a hold that he puts back mends a locked game" {
  set_time_limit(120s)
  tab = with_locked("Emberfall")
  (before, is_the_limit) = (saved_sheet(tab), each(true, false))
  for limit in ["1", "3"] {
    tab.reload()
    if is_the_limit { click_all(tab, ["My inputs", limit]) } else { click_hold(tab, "Head switch") }
    expect take_notices(tab).size == 1 and (saved_sheet(tab) == before) == (limit == "3")
  }
}

test "what he puts back mends only its own loss, and a removed input stays lost" {
  set_time_limit(120s)
  tab = with_locked("Emberfall")
  click_all(tab, ["My inputs", "Head switch with Soft puff", "1", "3"])
  expect rows(tab, 1)[1..4]
    == ["Soft puff | Attack | Sneak (hold)", "Soft sip | Jump | Heal", "Head switch | – | Map"]
  expect saved_sheet(tab).contains("Unplaced\n  Lock on: ")
  expect banner(tab).join("").starts_with("This game is locked, but On foot had to change")

  click_all(tab, ["My inputs", "Edit Soft sip", "Remove", "Add an input"])
  tab.type("Name", "Soft sip")
  click_all(tab, ["Save", "Soft sip with Mouth joystick", "Pairings"])
  expect tab.texts(css(".unplaced li strong")) == ["Jump.", "Lock on.", "Heal."]
}

// The page wrote this when a lock kept only what was left of it. He had locked Emberfall, and then
// unticked Head switch with Soft puff.
const worn_lock_backup: [u8] = embed "worn_lock_backup.json"

test "a lock that an earlier release wore down opens as it was left, and stays marked" {
  set_time_limit(120s)
  tab = open_tab("/")
  tab.store(:unsent, "workspace", worn_lock_backup.utf8_lossy())
  for _ in 0..2 {
    expect rows(tab, 1)[1..4]
      == ["Soft puff | Attack | Sneak (hold)", "Soft sip | Jump | Heal", "Head switch | – | Map"]
    expect banner(tab).join("").starts_with("This game is locked, but On foot had to change")
    click_all(tab, ["My inputs", "Head switch with Soft puff"])
  }
}

test "when Pause loses its input, it takes a free one and costs no hold" {
  set_time_limit(120s)
  tab = with_locked("Emberfall")
  before = [1, 2, 3].map(mode => rows(tab, mode))
  click_all(tab, ["My inputs", "Edit Head switch", "I can long-press it", "Save", "Add an input"])
  tab.type("Name", "Cheek switch")
  click_all(tab, ["Other switch", "Save", "Edit Side puff", "Remove"])
  for at, was in before {
    now = rows(tab, at + 1)
    expect now.filter(it => not it.contains("Pause")) == was.filter(it => not it.contains("Pause"))
    expect now.size == was.size
  }

  expect rows(tab, 1).has("Cheek switch | Pause | Pause")
  expect settings(tab).has("Lock on (hold)") and settings(tab).has("Gallop (hold)")
}

test "Pause costs no hold if a lower limit has freed the input of Next layer" {
  set_time_limit(120s)
  tab = with_locked("Emberfall")
  click_all(tab, ["My inputs", "1", "Edit Head switch", "I can long-press it", "Save"])
  click_all(tab, ["Edit Side puff", "Remove"])
  expect rows(tab, 1).has("Side sip | Pause") and rows(tab, 1).has("Head switch | Lock on (hold)")
}

test "removing a locked game gives a lasting notice, and Undo adds none" {
  tab = with_locked("Emberfall")
  click_all(tab, ["The game", "Edit game", "Remove"])
  wait(1m)
  gone: List<Text> = ["Emberfall was locked, and has been replaced or removed."]
  expect notices(tab) == gone
  tab.click("Undo")
  expect tab.is_visible("On horseback") and banner(tab) == [stays] and notices(tab) == gone
}

test "loading the example over a locked game gives a lasting notice only if a mode changes" {
  tab = open_tab("/")
  has_moved = each(true, false)
  if has_moved {
    click_all(tab, ["Choose an input for Jump", "Pin to Head switch"])
  }

  wait(1m)
  click_all(tab, ["Setup sheet", "Lock this game", "Load the example", "Replace"])
  modes = if has_moved { "On foot and On horseback" } else { "No mode" }
  told: List<Text> = ["Emberfall is unlocked. {modes} changed."]
  expect notices(tab) == told
  expect take_notices(tab) == if has_moved { told } else { [] }
}

test "two locked games share a notice, which names the modes once their sheets don't" {
  tab = with_locked("Emberfall")
  tab.type("Game", "Switchback Rally")
  click_all(tab, ["Lock this game", "My inputs", "Edit Soft puff", "Remove"])
  lead = "Emberfall and Switchback Rally are still locked, but have changed."
  expect notices(tab) == ["{lead} Their sheets say where."]
  tab.click("Undo")
  expect notices(tab) == [
    "{lead} Emberfall: On foot, On horseback and Menus. Switchback Rally: Driving and Menus.",
    "{lead} Their sheets say where.",
  ]
}

test "a backup that gives an input its old name back gives no notice about the lock" {
  tab = with_locked("Emberfall")
  backup = saved_backup(tab)
  click_all(tab, ["My inputs", "Edit Soft puff"])
  tab.type("Name", "Light puff")
  tab.click("Save")
  open_backup(tab, backup)
  expect saved_sheet(tab).contains("  Soft puff: Attack\n")
  expect notices(tab) == ["Opened the backup."]
}

test "a new time for long presses changes just that on a locked sheet, with no notice" {
  tab = open_tab("/")
  tab.click("My inputs")
  for name in ["Head switch", "Soft sip"] {
    click_all(tab, ["Edit {name}", "I can long-press it", "Save"])
  }

  click_all(tab, ["Setup sheet", "Lock this game"])
  (before, time) = (saved_sheet(tab), "A long press takes 1 second.")
  expect before.contains(time) and before.contains("  Soft sip (long press): Map\n")
  click_all(tab, ["My inputs", "2 seconds"])
  expect notices(tab).is_empty()
  expect saved_sheet(tab) == before.replace(time, "A long press takes 2 seconds.")
}

test "a toggle that he made his usual becomes a hold on unlocking, if he can now hold its switch" {
  set_time_limit(120s)
  tab = with_locked("Emberfall")
  before = rows(tab, 1)
  click_hold(tab, "Hard puff")
  click_all(tab, ["Pairings", "Make this my usual", "Setup sheet", "Unlock"])
  expect tab.is_visible("Emberfall is unlocked. On foot changed.")
  expect rows(tab, 1).has("Hard puff | Sprint (hold) | Sprint (hold)")
  expect rows(tab, 1) == before.map(it => it.replace("Sprint (toggle)", "Sprint (hold)"))
}
