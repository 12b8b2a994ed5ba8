// Follows the README's worked example, click for click.
import test_tabs { BrowserTab, css, open_tab, role }
import ./views/visits { click_all, saved_sheet }

with test_tabs

const readme: [u8] = embed "../../README.md"

// Opens a form, types a name, clicks the choices and saves.
fn add(tab: BrowserTab, form: Str, name: Str, choices: [Str]) {
  tab.click(form)
  tab.type("Name", name)
  click_all(tab, choices)
  tab.click("Save")
}

test "the worked example gives the sheet that the README shows" {
  set_time_limit(120s)
  tab = open_tab("/")
  tab.click("Start from nothing")
  add(tab, "Add an input", "Stick", ["Joystick"])
  add(tab, "Add an input", "Soft sip", ["Sip"])
  add(tab, "Add an input", "Hard puff", ["Puff", "I can hold it"])
  add(tab, "Add an input", "Head", ["Head switch"])
  tab.click("Stick with Soft sip")
  add(tab, "Add a habit", "Jump", ["Soft sip"])

  tab.click("The game")
  for (name, how) in [("Move", "Steer"), ("Jump", "Tap"), ("Sprint", "Hold")] {
    add(tab, "Add an action", name, [how])
  }

  tab.click("Add a combination")
  for name in ["Move", "Jump"] {
    click_all(tab, ["Actions needed together", role(:option, name)])
  }

  click_all(tab, ["Save", "Pairings"])
  expect tab.texts(css(".jobs .input-chip")) == ["Stick", "Soft sip", "Head", "Hard puff"]
  click_all(tab, ["Choose an input for Pause", "Pin to Head"])
  expect tab.is_visible("Sprint moved to Hard puff.")

  click_all(tab, ["Rehearse", "Stick", "Soft sip"])
  expect tab.count(css(".passed")) == 1
  click_all(tab, ["Setup sheet", "Lock this game"])
  expect readme.contains("```text\n{saved_sheet(tab)}```")
}
