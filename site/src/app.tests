import test_tabs { open_tab }

with test_tabs

test "the open game and mode outlast a reload" {
  tab = open_tab("/")
  tab.type("Game", "Switchback Rally")
  tab.click("Menus")
  tab.reload()
  expect tab.is_visible("Driving 1 unplaced")
  expect tab.attribute("Menus", "aria-pressed") == "true"
}
