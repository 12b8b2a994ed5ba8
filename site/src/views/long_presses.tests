import test_tabs { BrowserTab, css, open_tab }
import ../fixtures { adventure, adventure_menus, mode_of, three_switch_player }
import ../game { Action, Game, Mode }
import ../player { Player }
import ../workspace { Workspace }
import ./visits { carried_away, click_all, open_game_as, open_workspace }

with test_tabs

const tick = "I can long-press it"

// Each action with its layers and its input, as Pairings shows them.
fn pairings(tab: BrowserTab) -> List<Text> {
  tab.click("Pairings")
  tab.texts(css(".jobs li"))
}

test "only a switch that he can hold offers a long press, and it starts unticked" {
  set_time_limit(120s)
  tab = open_tab("/")
  tab.click("My inputs")
  expect tab.attribute("1 second", "aria-pressed") == "true"
  for name in ["Mouth joystick", "Hard puff"] {
    tab.click("Edit {name}")
    expect not tab.is_visible(tick)
    tab.click("Cancel")
  }

  tab.click("Edit Soft sip")
  expect not tab.is_checked(tick)
  click_all(tab, [tick, "Save", "Edit Soft sip"])
  expect tab.is_checked(tick)
  tab.click("Cancel")

  // There's no more to edit, and no more pairs to tick.
  expect tab.is_visible("Taps, holds and long presses")
  expect tab.count(css(".input-list .input-chip")) == 8 and tab.count(css(".pairs td button")) == 56
}

test "a new switch can have a long press, unless another input has that name" {
  set_time_limit(120s)
  tab = open_tab("/")
  click_all(tab, ["My inputs", "Edit Hard sip"])
  tab.type("Name", "Chin (long press)")
  click_all(tab, ["Save", "Add an input", tick])
  tab.type("Name", "Chin")
  tab.click("Save")
  expect tab.is_visible("There's already one called Chin (long press).")
  tab.type("Name", "Cheek")
  click_all(tab, ["Save", "Add a habit"])
  expect tab.is_visible("Cheek (long press)")
}

test "in the example, one long press moves nothing, and a second saves a layer" {
  set_time_limit(120s)
  tab = open_tab("/")
  before = pairings(tab)
  click_all(tab, ["My inputs", "Edit Head switch", tick, "Save"])
  expect pairings(tab) == before
  click_all(tab, ["My inputs", "Edit Soft sip", tick, "Save", "Pairings"])
  expect tab.texts(css(".figures dd")) is ["10 of 10", _, "1", _]
}

fn with_pause_pinned_and_usual() -> BrowserTab {
  tab = open_game_as(three_switch_player(), adventure())
  click_all(tab, ["Choose an input for Pause", "Pin to Head switch (long press)"])
  tab.click("Make this my usual")
  tab
}

test "an adopted layout with long presses outlasts a reload, a backup and another time" {
  set_time_limit(120s)
  home = with_pause_pinned_and_usual()
  usual = pairings(home)
  expect usual.has("Pause Every layer · As usual Head switch (long press)")
  home.reload()
  expect pairings(home) == usual
  click_all(home, ["My inputs", "2 seconds"])
  expect pairings(home) == usual

  away = carried_away(home)
  expect pairings(away) == usual
  away.click("My inputs")
  expect away.attribute("2 seconds", "aria-pressed") == "true"
}

test "however a long press goes, he's told what came off it, and one Undo brings it all back" {
  set_time_limit(120s)
  tab = with_pause_pinned_and_usual()
  usual = pairings(tab)
  click_all(tab, ["My inputs", "Edit Head switch"])
  way = each(tick, "I can hold it", "Joystick", "Remove")
  tab.click(way)
  if way != "Remove" { tab.click("Save") }
  expect tab.is_visible(
    "Head switch (long press) is gone. The pin for Pause came off. The habit for Pause came off."
  )

  expect not tab.is_visible("Edit the habit Pause")
  tab.click("Pairings")
  expect tab.attribute("Choose an input for Pause", "aria-description") is some(input)
    and input != "Head switch (long press)"
  expect tab.attribute("Pin Pause", "aria-pressed") == "false"
  tab.click("Undo")
  expect pairings(tab) == usual and tab.attribute("Pin Pause", "aria-pressed") == "true"
}

test "Undo doesn't erase a time that was chosen in another tab" {
  (first, second) = (open_tab("/"), open_tab("/"))
  first.click("Pin Heal")
  click_all(second, ["My inputs", "2 seconds"])
  expect first.is_disabled("Undo")
}

test "Pairings suggests a long press when inputs run out, and lists each after its switch" {
  set_time_limit(120s)
  tab = open_game_as(three_switch_player(long_presses: []), adventure())
  expect tab.texts(css(".unplaced li strong")) == ["Jump.", "Dodge.", "Map."]
  expect tab.texts(css(".tip")) == [
    "A long press may make room. In My inputs, edit Sip, Puff or Head switch, and tick “I can long-press it”.",
  ]
  tab.click("My inputs")
  for name in ["Head switch", "Sip", "Puff"] { click_all(tab, ["Edit {name}", tick, "Save"]) }

  tab.click("Pairings")
  expect tab.texts(css(".figures dd")) is ["8 of 8", _, "2", _] and tab.count(css(".tip")) == 0
  expect tab.texts(css(".inputs strong")) == [
    "Mouth joystick",
    "Sip",
    "Sip (long press)",
    "Puff",
    "Puff (long press)",
    "Head switch",
    "Head switch (long press)",
  ]
}

test "the long press of a switch that's pinned to a hold is offered only for another layer" {
  set_time_limit(120s)
  mode = mode_of([
    Action { name: "Move", gesture: :steer, frequency: :constantly },
    Action { name: "Block", gesture: :hold, may_toggle: false },
    Action { name: "Map", frequency: :rarely },
  ])
  has_layers = each(true, false)
  tab = open_game_as(
    Player { ..three_switch_player(), layer_limit: if has_layers { 3 } else { 1 } },
    mode,
  )
  long_head = "Pin to Head switch (long press)"
  click_all(tab, ["Choose an input for Block", "Pin to Head switch", "Choose an input for Pause"])
  expect tab.is_disabled(long_head)
  expect tab.is_visible("Holding Head switch for Block would set off Pause on its long press")
  click_all(tab, ["Cancel", "Choose an input for Map"])
  expect tab.is_disabled(long_head) != has_layers
  if not has_layers { return }
  tab.click(long_head)
  expect pairings(tab)[1..3] == [
    "Block Main layer · New to you Head switch",
    "Map Layer 2 · New to you Head switch (long press)",
  ]
}

test "Pause follows the first mode onto its long press, and can still be pinned elsewhere" {
  set_time_limit(120s)
  modes: List<Mode> = [adventure(), adventure_menus()]
  tab = open_workspace(Workspace {
    player: three_switch_player(),
    games: [Game { name: "Quest", modes }],
  })

  first = pairings(tab)
  expect first.has("Pause Every layer · New to you Puff (long press)")
  tab.click("Test")
  expect pairings(tab) == [
    "Cursor As usual Mouth joystick",
    "Confirm As usual Puff",
    "Back As usual Sip",
    "Pause New to you Puff (long press)",
  ]
  click_all(tab, ["Choose an input for Pause", "Pin to Head switch"])
  expect pairings(tab).last() == "Pause New to you Head switch"
  tab.click("Playing")
  expect pairings(tab) == first
}
