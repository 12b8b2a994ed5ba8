import test_tabs { open_tab }

with test_tabs

test "the open game and mode outlast a reload" {
  tab = open_tab("/")
  tab.type("Game", "Switchback Rally")
  tab.click("Menus")
  tab.reload()
  expect tab.is_visible("Driving 1 unplaced")
  expect tab.attribute("Menus", "aria-pressed") == "true"
}

test "Undo goes back to the mode that it changes, and Redo makes the change again" {
  tab = open_tab("/")
  expect tab.is_disabled("Undo") and tab.is_disabled("Redo")
  tab.click("Pin Heal")
  tab.click("Menus")
  tab.click("Undo")
  expect tab.attribute("Pin Heal", "aria-pressed") == "false"
  tab.click("Redo")
  expect tab.attribute("Pin Heal", "aria-pressed") == "true"
}

test "two tabs share one workspace, and neither undoes or overwrites the other's work" {
  (first, second) = (open_tab("/"), open_tab("/"))
  first.click("Pin Heal")
  first.click("Choose an input for Jump")
  expect first.is_visible("Cancel")
  second.click("Pin Map")
  expect first.is_disabled("Undo") and not first.is_visible("Cancel")
  first.click("Pin Use")
  for name in ["Heal", "Map", "Use"] {
    expect second.attribute("Pin {name}", "aria-pressed") == "true"
  }
}
