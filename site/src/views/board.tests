import test_tabs { css, open_tab }

with test_tabs

test "each action shows its input, and how that compares with his habit" {
  tab = open_tab("/")
  tab.click("On horseback")
  expect tab.texts(css(".jobs strong")) == ["Ride", "Gallop", "Jump", "Attack", "Dismount", "Pause"]
  expect tab.texts(css(".jobs .input-chip"))
    == ["Mouth joystick", "Head switch", "Soft sip", "Soft puff", "Hard sip", "Side puff"]
  expect tab.texts(css(".jobs small"))[..3] == ["As usual", "Usually Hard puff", "As usual"]
}

test "a wire runs from its input's row to its action's" {
  tab = open_tab("/")
  tab.click("On horseback")

  // The head switch is the fourth of eight inputs, and Gallop the second of six actions.
  expect tab.attribute(css(".wires .from-head"), "d") == "M0 43.75 C55 43.75 45 25.00 100 25.00"
  expect tab.count(css(".wires path")) == 6
}

test "choosing a layer dims what doesn't work there" {
  tab = open_tab("/")
  expect tab.count(css(".wires .layered")) == 3
  tab.click("Layer 2")
  expect tab.texts(css(".jobs .dimmed strong")) == ["Attack", "Jump", "Lock on"]
  tab.click("Main layer")
  expect tab.texts(css(".jobs .dimmed strong")) == ["Heal", "Sneak", "Map"]
  tab.click("All layers")
  expect tab.count(css(".dimmed")) == 0
}
