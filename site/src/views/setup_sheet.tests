import test_tabs { css, open_tab }

with test_tabs

test "the sheet shows every mode, with a column for each layer" {
  tab = open_tab("/")
  tab.click("Setup sheet")
  expect tab.texts(css(".mode h3")) == ["On foot", "On horseback", "Menus"]
  expect tab.texts(css(".mode:first-of-type td")).chunks(3).map(row => row.join(" | ")) == [
    "Mouth joystick | Move | Move",
    "Soft puff | Attack | Sneak (hold)",
    "Soft sip | Jump | Heal",
    "Head switch | Lock on (hold) | Map",
    "Hard puff | Sprint (toggle) | Sprint (toggle)",
    "Hard sip | Use | Use",
    "Side sip | Go to Layer 2 | Go to Main layer",
    "Side puff | Pause | Pause",
  ]
  expect tab.is_visible("Gallop: Head switch, not Hard puff")
}

test "the open game's sheet lists what's unplaced, on the screen and in the file" {
  tab = open_tab("/")
  tab.click("Setup sheet")
  tab.type("Game", "Switchback Rally")
  expect tab.texts(css(".mode h4")) == ["Unplaced", "Needed together"]
  tab.click("Save as text")
  expect tab.downloads() is [file] and file.name == "Switchback Rally setup.txt"
  expect tab.downloads()[0].body.contains("Unplaced\n  Boost: ")
}
