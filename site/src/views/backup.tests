import random
import test_tabs { BrowserTab, css, open_tab, role, wait }
import ./visits { carried_away, choose_backup, click_all, saved_backup }

with test_tabs

test "a backup carries everything to another browser" {
  home = open_tab("/")
  home.click("Choose an input for Map")
  home.click("Pin to Hard sip")
  away = carried_away(home)
  expect away.attribute("Pin Map", "aria-pressed") == "true"
  expect away.texts(css(".jobs li")) == home.texts(css(".jobs li"))
}

test "a file that isn't a backup changes nothing" {
  tab = open_tab("/")
  text = each(
    "hello",
    `{}`,
    `{"player":{},"games":[]}`,
    `{"player":{},"games":[{"name":"A","modes":[]}]}`,
  )
  choose_backup(tab, text)
  expect tab.is_visible("That isn't a backup from this page, so nothing was changed.")
  expect tab.is_disabled("Undo")
}

test "his own work is replaced only after he agrees, and Undo brings it back" {
  tab = open_tab("/")
  tab.click("Pin Map")
  tab.click("Load the example")
  tab.click("Cancel")
  expect tab.attribute("Pin Map", "aria-pressed") == "true"
  tab.click("Load the example")
  tab.click("Replace")
  expect tab.attribute("Pin Map", "aria-pressed") == "false"
  tab.click("Undo")
  expect tab.attribute("Pin Map", "aria-pressed") == "true"
}

test "with nothing entered, each screen says what's missing" {
  tab = open_tab("/")
  expect tab.is_visible("Set up my inputs")
  tab.click("Start from nothing")
  expect tab.is_visible("Add each joystick, sensor and switch that you use.")
  tab.click("The game")
  expect tab.is_visible("Add the actions from the game's controls screen.")
  tab.click("Pairings")
  expect tab.texts(css(".unplaced li")) == ["Pause. It needs a switch, and you haven't listed one."]
  expect not tab.is_visible("Set up my inputs")
  tab.click("Rehearse")
  expect tab.screen().contains("There's nothing to rehearse until Pause has an input.")
  tab.click("Setup sheet")
  expect tab.texts(css(".notes li")) == ["Pause: It needs a switch, and you haven't listed one."]
}

test "he's told if what was saved can't be read" {
  tab = open_tab("/")
  tab.store(:unsent, "workspace", "damaged")
  expect tab.has_text(css("main .alert"), "couldn't be read")
}

// The page's first release wrote this.
const first_release_backup: [u8] = embed "first_release_backup.json"

test "work and backups from the first release still open, with their pins" {
  tab = open_tab("/")
  if each(true, false) {
    tab.store(:unsent, "workspace", first_release_backup.utf8_lossy())
  } else {
    choose_backup(tab, first_release_backup)
  }

  expect tab.texts(css(".jobs .input-chip")) == ["Sip", "Lip"]
  expect tab.count(css(".pin[aria-pressed=true]")) == 2
}

// The page wrote this while Pause could stay pinned to Side puff, once that was made a joystick.
const stale_pin_backup: [u8] = embed "stale_pin_backup.json"

test "work and backups with Pause pinned to a joystick open as if it had no pin" {
  set_time_limit(120s)
  tab = open_tab("/")
  if each(true, false) {
    tab.store(:unsent, "workspace", stale_pin_backup.utf8_lossy())
  } else {
    choose_backup(tab, stale_pin_backup)
  }

  expect tab.count(css(".inputs .from-joystick")) == 2
  expect tab.texts(css(".figures dd"))[0] == "10 of 10"
  expect tab.attribute("Pin Pause", "aria-pressed") == "false"

  // Nor does the pin come back with the switch.
  click_all(tab, ["My inputs", "Edit Side puff", "Puff", "Save", "Pairings"])
  tab.reload()
  expect tab.count(css(".inputs .from-joystick")) == 1
  expect tab.attribute("Pin Pause", "aria-pressed") == "false"
}

const warning = "main .alert"

fn open_on(text: Str) -> BrowserTab {
  tab = open_tab("/")
  tab.store(:unsent, "workspace", text, is_heard: false)
  tab.reload()
  tab
}

// He has gone on working since the warning, and reloaded.
fn open_after_more_work() -> BrowserTab {
  tab = open_on("damaged")
  expect tab.has_text(css(warning), "couldn't be read, so this is the example")
  click_all(tab, ["On horseback", "Pin Jump"])
  tab.reload()
  tab
}

test "unread text is kept and offered, whatever he does next" {
  set_time_limit(120s)
  tab = open_after_more_work()
  expect tab.attribute("Pin Jump", "aria-pressed") == "true"
  expect tab.has_text(css(warning), "couldn't be read")
    and not tab.has_text(css(warning), "example")
  backup = saved_backup(tab)
  click_all(tab, ["Start from nothing", "Replace"])
  expect tab.has_text(css(warning), "couldn't be read")
  choose_backup(tab, backup)
  click_all(tab, ["Replace", "Save the unread text"])
  expect tab.downloads()[1].text() == "damaged"
}

test "unread text is discarded only once he agrees, and his newer work stays" {
  set_time_limit(120s)
  tab = open_after_more_work()
  click_all(tab, ["Discard it", "Cancel"])
  expect tab.count(css(warning)) == 1
  click_all(tab, ["Discard it", "Discard"])
  expect tab.count(css(warning)) == 0
  tab.reload()
  expect tab.count(css(warning)) == 0 and tab.attribute("Pin Jump", "aria-pressed") == "true"
}

fn warning_button(at: Int, label: Str) -> Text {
  css("{warning} li:nth-child({at + 1}) button", text: label)
}

// Downloads each text that the warning offers.
fn offered(tab: BrowserTab) -> List<Text> {
  earlier = tab.downloads().size
  for at in 0..tab.count(css("{warning} li")) {
    tab.click(warning_button(at, "Save the unread text"))
  }

  // Only ten downloads begin at a time.
  wait(2s)
  tab.downloads()[earlier..].map(it => it.text())
}

test "a second unread text is offered too, and so is one that an earlier visit left behind" {
  set_time_limit(120s)
  tab = open_tab("/")
  tab.store(:unsent, "workspace.unread", "left behind", is_heard: false)
  tab.reload()
  expect offered(tab) == ["left behind"] and not tab.has_text(css(warning), "example")

  // A tab that's frozen doesn't hear of this until it saves.
  tab.store(:unsent, "workspace", "second", is_heard: false)
  tab.click("Pin Heal")
  expect offered(tab) == ["left behind", "second"]
}

test "if saved work is damaged while it's on the screen, discarding the text keeps that work" {
  set_time_limit(120s)
  tab = open_tab("/")
  tab.click("Pin Heal")
  tab.store(:unsent, "workspace", "damaged")
  expect not tab.has_text(css(warning), "example")
  click_all(tab, ["Discard it", "Discard"])
  tab.reload()
  expect tab.count(css(warning)) == 0 and tab.attribute("Pin Heal", "aria-pressed") == "true"
}

test "with no room for a copy, unread text isn't saved over, and discarding it lets him save" {
  set_time_limit(120s)
  tab = open_tab("/")
  tab.store(:unsent, "workspace", "damaged", is_heard: false)
  tab.set_storage_full(true)
  tab.reload()
  tab.click("Pin Heal")
  expect offered(tab) == ["damaged"] and tab.stored(:unsent, "workspace") == "damaged"
  tab.set_storage_full(false)
  click_all(tab, ["Discard it", "Discard", "Menus"])
  tab.reload()
  expect tab.count(css(warning)) == 0 and tab.attribute("Menus", "aria-pressed") == "true"
  tab.click("On foot")
  expect tab.attribute("Pin Heal", "aria-pressed") == "true"
}

test "in two tabs, the texts on offer are just those that couldn't be read and weren't discarded" {
  set_time_limit(300s)
  var rng = random.new(each(0..8))
  texts: List<Text> = ["damaged", "", ` {"player":{},"games":[]}`, "é\r\n\"\\ 🎮\n"]
  tabs = [open_on(texts[0]), open_tab("/")]
  var kept: Set<Text> = Set.of(texts[..1])
  for _ in 0..14 {
    tab = tabs[rng.below(2)]
    match rng.below(8) {
      0 | 1 => {
        text = texts[rng.below(texts.size)]
        tab.store(:unsent, "workspace", text)
        kept.add(text)
      }
      2 => tab.reload()
      3 => tab.click("Pin Pause")
      4 => tab.click(["On foot", "On horseback", "Menus"][rng.below(3)])
      5 => if not tab.is_disabled("Undo") { tab.click("Undo") }
      else => if not kept.is_empty() {
        at = rng.below(kept.size)
        _ = kept.swap_remove(offered(tab)[at])
        tab.click(warning_button(at, "Discard it"))
        tab.click("Discard")
      }
    }

    for it in tabs {
      found = offered(it)
      expect Set.of(found) == kept and found.size == kept.size
      expect it.count(css(warning)) == min(kept.size, 1)
    }
  }
}
