import test_tabs { css, open_tab }
import ./visits { click_all }

with test_tabs

test "a new input is listed, combines with nothing, and is offered to the game" {
  set_time_limit(120s)
  tab = open_tab("/")
  tab.click("My inputs")
  tab.click("Add an input")
  tab.type("Name", " Chin switch ")
  tab.click("Other switch")
  tab.click("Moderate")
  tab.click("I can hold it")
  tab.click("Save")
  expect tab.texts(css(".input-list tr:has(.from-other) td"))[..3]
    == ["Chin switch", "Moderate", "Taps only"]
  expect tab.attribute("Chin switch with Mouth joystick", "aria-pressed") == "false"
  tab.click("Pairings")
  expect tab.texts(css(".inputs strong")).last() == "Chin switch"
}

test "a blank or repeated name is refused, and Cancel changes nothing" {
  set_time_limit(120s)
  tab = open_tab("/")
  tab.click("My inputs")
  tab.click("Edit Soft sip")
  tab.type("Name", "  ")
  tab.click("Save")
  expect tab.is_visible("Give it a name.")
  tab.type("Name", "hard SIP")
  tab.click("Save")
  expect tab.is_visible("There's already one called Hard sip.")
  tab.click("Cancel")
  tab.click("Edit Soft sip")
  expect tab.value("Name") == "Soft sip"
  tab.click("Save")
  expect tab.is_disabled("Undo")
}

test "unticking a pair clears both of its cells, and the proposal stops using it" {
  set_time_limit(120s)
  tab = open_tab("/")
  tab.click("My inputs")
  tab.click("Hard puff with Mouth joystick")
  expect tab.attribute("Mouth joystick with Hard puff", "aria-pressed") == "false"
  tab.click("Pairings")
  expect tab.texts(css(".figures dd"))[..2] == ["10 of 10", "7 of 8"]
  expect not tab.texts(css(".together .input-chip")).has("Hard puff")
}

test "removing an input frees what was pinned to it" {
  set_time_limit(120s)
  tab = open_tab("/")
  tab.click("Pin Pause")
  tab.click("My inputs")
  tab.click("Edit Side puff")
  tab.click("Remove")
  tab.click("Pairings")
  expect tab.attribute("Pin Pause", "aria-pressed") == "false"
  expect tab.texts(css(".figures dd"))[..2] == ["10 of 10", "6 of 7"]
}

test "with one layer, seven switches leave two of nine jobs unplaced" {
  set_time_limit(120s)
  tab = open_tab("/")
  tab.click("My inputs")
  tab.click("1")
  tab.click("Pairings")
  expect tab.texts(css(".figures dd"))[0] == "8 of 10"
  expect tab.count(css(".unplaced li")) == 2
}

test "once he can hold an input, its toggle becomes a hold" {
  tab = open_tab("/")
  expect tab.texts(css(".inputs small"))[4] == "Moderate, taps only" and tab.is_visible("Toggle")
  tab.click("My inputs")
  tab.click("Edit Hard puff")
  tab.click("I can hold it")
  tab.click("Save")
  tab.click("Pairings")
  expect tab.texts(css(".inputs small"))[4] == "Moderate" and not tab.is_visible("Toggle")
}

test "removing an input frees its pins in a game that isn't open" {
  tab = open_tab("/")
  tab.type("Game", "Switchback Rally")
  tab.click("Pin Reset car")
  tab.type("Game", "Emberfall")
  tab.click("My inputs")
  tab.click("Edit Hard sip")
  tab.click("Remove")
  tab.click("Pairings")
  tab.type("Game", "Switchback Rally")
  expect tab.attribute("Pin Reset car", "aria-pressed") == "false"
}

test "when an input becomes a joystick, its pin of Pause or Next layer comes off, until Undo" {
  set_time_limit(120s)
  (job, input) = each(("Pause", "Side puff"), ("Next layer", "Side sip"))
  tab = open_tab("/")
  click_all(tab, ["Pin {job}", "My inputs", "Edit {input}", "Joystick", "Save", "Pairings"])
  expect tab.texts(css(".figures dd")) is ["10 of 10", _, "2", _]
  expect tab.attribute("Pin {job}", "aria-pressed") == "false"
  expect tab.is_visible("{job}'s pin came off {input}, which is now a joystick.")
  tab.click("Undo")
  expect tab.attribute("Pin {job}", "aria-pressed") == "true"
  expect tab.attribute("Choose an input for {job}", "aria-description") == input
  expect tab.count(css(".inputs .from-joystick")) == 1
}

test "an ordinary action stays pinned to an input that becomes a joystick, and says so" {
  set_time_limit(120s)
  tab = open_tab("/")
  click_all(tab, ["Pin Use", "My inputs", "Edit Hard sip", "Joystick", "Save", "Pairings"])
  expect tab.texts(css(".unplaced li")) == ["Use. It needs a switch, but it's pinned to Hard sip."]
  expect not tab.screen().contains("came off")
}
