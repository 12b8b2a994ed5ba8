import test_tabs { css, open_tab }

with test_tabs

test "the figures count the sample's actions, habits, layers and toggles" {
  tab = open_tab("/")
  expect tab.texts(css(".figures dd")) == ["10 of 10", "8 of 8", "2", "1"]
  tab.click("On horseback")
  expect tab.texts(css(".figures dd")) == ["6 of 6", "5 of 6", "1", "0"]
}

test "each combination shows its inputs and its layer" {
  tab = open_tab("/")
  expect tab.texts(css(".together strong"))
    == ["Move + Lock on + Attack", "Move + Jump", "Move + Sprint", "Move + Sneak"]
  expect tab.texts(css(".together .badge")) == ["Main layer", "Main layer", "Main layer", "Layer 2"]
  expect tab.texts(css(".together li:first-child .input-chip"))
    == ["Mouth joystick", "Head switch", "Soft puff"]
}

test "an unplaced action is listed with its reason" {
  tab = open_tab("/")
  expect tab.count(css(".unplaced")) == 0
  tab.type("Game", "Switchback Rally")
  expect tab.texts(css(".unplaced li")) == [
    "Boost. It's needed with Steer, Accelerate and Drift, and no input that suits it combines with Mouth joystick, Soft sip and Head switch.",
  ]
  expect tab.texts(css(".figures dd"))[0] == "6 of 7"
  expect tab.texts(css(".together .badge")) == ["Main layer", "Main layer", "Incomplete"]
}
