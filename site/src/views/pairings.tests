import test_tabs { css, open_tab }
import ../fixtures { ordinary_mode }
import ./visits { open_game }

with test_tabs

test "the figures count the sample's actions, habits, layers and toggles" {
  tab = open_tab("/")
  expect tab.texts(css(".figures dd")) == ["10 of 10", "8 of 8", "2", "1"]
  tab.click("On horseback")
  expect tab.texts(css(".figures dd")) == ["6 of 6", "5 of 6", "1", "0"]
}

test "each combination shows its inputs and its layer" {
  tab = open_tab("/")
  expect tab.texts(css(".together strong"))
    == ["Move + Lock on + Attack", "Move + Jump", "Move + Sprint", "Move + Sneak"]
  expect tab.texts(css(".together .badge")) == ["Main layer", "Main layer", "Main layer", "Layer 2"]
  expect tab.texts(css(".together li:first-child .input-chip"))
    == ["Mouth joystick", "Head switch", "Soft puff"]
}

test "an unplaced action is listed with its reason" {
  tab = open_tab("/")
  expect tab.count(css(".unplaced")) == 0
  tab.type("Game", "Switchback Rally")
  expect tab.texts(css(".unplaced li")) == [
    "Boost. It's needed with Steer, Accelerate and Drift, and no input that suits it combines with Mouth joystick, Soft sip and Head switch.",
  ]
  expect tab.texts(css(".figures dd"))[0] == "6 of 7"
  expect tab.texts(css(".together .badge")) == ["Main layer", "Main layer", "Incomplete"]
}

const ten_actions = "Move, Jump, Use, Crouch, Dodge, Map, Inventory, Grenade, Swap weapon, Torch"

test "a game that fits on two layers gets two, however high his limit" {
  mode = ordinary_mode(ten_actions, ["Move + Crouch", "Move + Dodge"])
  tab = open_game(mode, layer_limit: each(2, 3, 4))
  expect tab.texts(css(".figures dd"))[..3] == ["11 of 11", "5 of 5", "2"]
}

test "a game with one action too many for two layers gets three" {
  mode = ordinary_mode("{ten_actions}, Heal, Reload", ["Move + Crouch", "Move + Dodge"])
  tab = open_game(mode, layer_limit: each(3, 4))
  expect tab.texts(css(".figures dd")) is ["13 of 13", _, "3", _]
}

test "with no pairs ticked he can still move, and what gave way says why" {
  set_time_limit(120s)
  tab = open_tab("/")
  tab.click("My inputs")
  for other in ["Soft puff", "Soft sip", "Hard puff", "Head switch"] {
    tab.click("Mouth joystick with {other}")
  }

  for other in ["Soft puff", "Soft sip", "Hard puff", "Hard sip"] {
    tab.click("Head switch with {other}")
  }

  tab.click("Pairings")
  expect tab.attribute("Choose an input for Move", "aria-description") == "Mouth joystick"
  expect tab.texts(css(".unplaced li")) == ["Attack", "Jump", "Lock on", "Sprint", "Sneak"].map(
    name => "{name}. It's needed with Move, and no input that suits it combines with Mouth joystick."
  )
}
