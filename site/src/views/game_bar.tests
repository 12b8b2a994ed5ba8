import test_tabs { BrowserTab, css, open_tab }

with test_tabs

const modes = "[aria-label=Mode] button"

fn save_as(tab: BrowserTab, name: Str) {
  tab.type("Name", name)
  tab.click("Save")
}

test "a new game starts with one mode, which has only Pause and can't be removed" {
  tab = open_tab("/")
  tab.click("Menus")
  tab.click("New game")
  save_as(tab, "Chess")
  expect tab.texts(css(modes)) == ["Playing"] and tab.is_disabled("Add a combination")
  tab.click("Edit mode")
  expect not tab.is_visible("Remove")
  save_as(tab, "Board")
  tab.click("Pairings")
  expect tab.texts(css(modes)) == ["Board"] and tab.texts(css(".jobs strong")) == ["Pause"]
}

test "a mode can start as a copy, and removing it opens the one before" {
  tab = open_tab("/")
  tab.click("The game")
  tab.click("On horseback")
  tab.click("New mode")
  tab.click("Start from On horseback")
  save_as(tab, "On a camel")
  expect tab.texts(css(".combinations li")) == ["Ride + Gallop + Jump", "Ride + Attack"]
  tab.click("Edit mode")
  tab.click("Remove")
  expect tab.texts(css(modes)) == ["On foot", "On horseback", "Menus"]
  expect tab.attribute("Menus", "aria-pressed") == "true"
}

test "a removed game comes back with Undo, and the last one can only be renamed" {
  tab = open_tab("/")
  tab.click("The game")
  tab.click("Edit game")
  tab.click("Remove")
  tab.click("Edit game")
  expect not tab.is_visible("Remove")
  save_as(tab, "Rally 2")
  expect tab.texts(css(".game-bar option")) == ["Rally 2"]
  for _ in 0..2 { tab.click("Undo") }

  expect tab.texts(css(".game-bar option")) == ["Emberfall", "Switchback Rally"]
}
