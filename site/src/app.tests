import random
import test_tabs { css, open_tab }
import ./steps { Step }
import ./views/visits { click_all }

with test_tabs

test "the open game and mode outlast a reload" {
  tab = open_tab("/")
  tab.type("Game", "Switchback Rally")
  tab.click("Menus")
  tab.reload()
  expect tab.is_visible("Driving 1 unplaced")
  expect tab.attribute("Menus", "aria-pressed") == "true"
}

test "Undo goes back to the mode that it changes, and Redo makes the change again" {
  tab = open_tab("/")
  expect tab.is_disabled("Undo") and tab.is_disabled("Redo")
  tab.click("Pin Heal")
  tab.click("Menus")
  tab.click("Undo")
  expect tab.attribute("Pin Heal", "aria-pressed") == "false"
  tab.click("Redo")
  expect tab.attribute("Pin Heal", "aria-pressed") == "true"
}

test "two tabs share one workspace, and neither undoes or overwrites the other's work" {
  (first, second) = (open_tab("/"), open_tab("/"))
  first.click("Pin Heal")
  first.click("Choose an input for Jump")
  expect first.is_visible("Cancel")
  second.click("Pin Map")
  expect first.is_disabled("Undo") and not first.is_visible("Cancel")
  first.click("Pin Use")
  for name in ["Heal", "Map", "Use"] {
    expect second.attribute("Pin {name}", "aria-pressed") == "true"
  }
}

test "a removed game can still be brought back after a look round in another tab" {
  (first, second) = (open_tab("/"), open_tab("/"))
  click_all(first, ["The game", "Edit game", "Remove"])
  second.click("Menus")
  expect not first.is_disabled("Undo")
  first.click("Undo")
  expect second.texts(css(".game-bar option")) == ["Emberfall", "Switchback Rally"]
}

test "in two tabs, Undo takes back just the changes that a tab has made since the other's last" {
  set_time_limit(300s)
  var rng = random.new(each(0..4))
  tabs = [open_tab("/"), open_tab("/")]

  // Whether Pause is pinned in each mode, and the modes in which each tab has a change to undo.
  var is_pinned = [false, false, false], open = 0
  var to_undo = List.filled(2, List<Int>())
  for _ in 0..20 {
    at = rng.below(2)
    match rng.below(4) {
      0 => {
        tabs[at].click("Pin Pause")
        is_pinned[open] = not is_pinned[open]
        to_undo[at].push(open)
        to_undo[1 - at].clear()
      }
      1 => {
        open = to_undo[at].pop() else continue
        tabs[at].click("Undo")
        is_pinned[open] = not is_pinned[open]
      }
      else => {
        open = rng.below(3)
        tabs[at].click(["On foot", "On horseback", "Menus"][open])
      }
    }

    for index, tab in tabs {
      expect tab.is_disabled("Undo") == to_undo[index].is_empty()
      expect tab.attribute("Pin Pause", "aria-pressed") == "{is_pinned[open]}"
    }
  }
}

test "every screen fits a phone, even with a long name" {
  set_time_limit(120s)
  tab = open_tab("/")
  tab.resize(390, 800)
  for (step, button) in [
    ("My inputs", "Edit Soft puff"), ("The game", "Edit Attack"), ("The game", "Edit mode"),
  ] {
    tab.click(step)
    tab.click(button)
    tab.type("Name", "W".repeat(40))
    tab.click("Save")
  }

  for step in Step.all {
    tab.click(step.label)
    expect not tab.overflows_horizontally(css("html"))
  }
}

test "the smallest buttons are still 44 pixels each way" {
  set_time_limit(120s)
  tab = open_tab("/")
  for (step, button) in [
    ("Pairings", "Pin Map"),
    ("My inputs", "Edit Soft sip"),
    ("My inputs", "Soft sip with Soft puff"),
  ] {
    tab.click(step)
    box = tab.bounding_box(button)
    expect box.width >= 44.0 and box.height >= 44.0
  }
}

test "clicking and typing at random never breaks the page" {
  set_time_limit(300s)
  tab = open_tab("/")
  tab.click(each("My inputs", "The game", "Pairings", "Rehearse"))
  tab.run_random_steps(40)
}
