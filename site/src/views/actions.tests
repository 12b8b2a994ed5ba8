import test_tabs { css, open_tab, role }

with test_tabs

test "a new action follows the habit that it feels like" {
  set_time_limit(120s)
  tab = open_tab("/")
  tab.click("Menus")
  tab.click("The game")
  tab.click("Add an action")
  tab.type("Name", "Fast scroll")
  tab.click("Hold")
  tab.click(role(:button, "Rarely"))
  tab.type("It feels like", "Sprint (Hard puff)")
  tab.click("Save")
  expect tab.texts(css(".action-list tbody tr:last-child td"))[..4]
    == ["Fast scroll", "Hold or toggle", "Rarely", "Hard puff"]
  tab.click("Pairings")
  expect tab.attribute("Choose an input for Fast scroll", "aria-description") == "Hard puff"
  expect tab.texts(css(".figures dd")) == ["6 of 6", "5 of 5", "1", "1"]
}

test "an action can't be called Pause" {
  set_time_limit(120s)
  tab = open_tab("/")
  tab.click("The game")
  tab.click("Edit Map")
  tab.type("Name", "pause")
  tab.click("Save")
  expect tab.is_visible("There's already one called Pause.")
}

test "an action can be kept on every layer, or removed along with its combination" {
  set_time_limit(120s)
  tab = open_tab("/")
  tab.click("The game")
  tab.click("Edit Jump")
  tab.click("Keep it on every layer")
  tab.click("Save")
  tab.click("Edit Sneak")
  tab.click("Remove")
  expect tab.texts(css(".combinations li"))
    == ["Move + Lock on + Attack", "Move + Jump", "Move + Sprint"]
  tab.click("Pairings")
  expect tab.texts(css(".jobs small"))[2] == "Every layer · As usual"
}

test "a pinned action that may no longer be a toggle is unplaced until it's unpinned" {
  tab = open_tab("/")
  tab.click("Pin Sprint")
  tab.click("The game")
  tab.click("Edit Sprint")
  tab.click("It may be a toggle")
  tab.click("Save")
  tab.click("Pairings")
  expect tab.texts(css(".unplaced li"))
    == ["Sprint. It needs a switch that you can hold, but it's pinned to Hard puff."]
  tab.click("Pin Sprint")
  expect tab.texts(css(".figures dd")) is ["10 of 10", "7 of 8", _, "0"]
}
