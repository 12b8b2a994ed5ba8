import test_tabs { BrowserTab, css, open_tab, role }
import ../fixtures { mode_of, ordinary_mode }
import ../game { Action }
import ./visits { carried_away, click_all, open_game, saved_sheet }

with test_tabs

test "a new habit needs an input, and then steers the proposal" {
  set_time_limit(120s)
  tab = open_tab("/")
  tab.click("My inputs")
  tab.click("Add a habit")
  tab.type("Name", "ma")
  tab.click(role(:option, "Map"))
  tab.click("Save")
  expect tab.is_visible("Choose its input.")
  tab.click(role(:button, "Hard sip"))
  tab.click("Save")
  tab.click("Pairings")
  expect tab.attribute("Choose an input for Map", "aria-description") == "Hard sip"
  expect tab.texts(css(".figures dd"))[1] == "9 of 9"
}

test "a habit can be renamed or forgotten" {
  set_time_limit(120s)
  tab = open_tab("/")
  tab.click("My inputs")
  tab.click("Edit the habit Attack")
  tab.type("Name", "Fire")
  tab.click("Save")
  tab.click("Edit the habit Jump")
  tab.click("Remove")
  expect tab.texts(css(".habits button"))[..4] == ["Move", "Confirm", "Fire", "Back"]
}

test "a proposal that's made the usual one carries over to another game" {
  tab = open_tab("/")
  tab.click("Menus")
  tab.click("Choose an input for Next page")
  tab.click("Pin to Side sip")
  tab.click("Make this my usual")
  expect tab.is_visible("Saved 1 habit to your usual setup.")
    and tab.is_disabled("Make this my usual")
  tab.type("Game", "Switchback Rally")
  tab.click("Menus")
  expect tab.attribute("Choose an input for Next page", "aria-description") == "Side sip"
}

test "an action that feels like another stays where it is when both are made usual" {
  dodge = Action { name: "Dodge", frequency: :constantly, feels_like: "Jump" }
  tab = open_game(mode_of([dodge, Action { name: "Jump" }]))
  inputs: List<Text> = ["Soft sip", "Soft puff", "Side puff"]
  expect tab.texts(css(".jobs .input-chip")) == inputs
  tab.click("Make this my usual")
  expect tab.texts(css(".jobs .input-chip")) == inputs
  expect tab.texts(css(".figures dd"))[1] == "3 of 3" and tab.is_disabled("Make this my usual")
}

test "making a crowded layout usual leaves the same action unplaced" {
  mode = ordinary_mode(
    "Move, Map, Crouch, Dodge, Heal, Grenade, Melee, Swap weapon, Reload, Aim, Torch, Jump",
    [
      "Move + Crouch + Torch",
      "Move + Torch",
      "Move + Dodge + Map",
      "Move + Map + Grenade",
      "Move + Grenade",
    ],
  )
  tab = open_game(mode, layer_limit: 2)
  (before, unplaced) = (places(tab), tab.texts(css(".unplaced li strong")))
  tab.click("Make this my usual")
  expect places(tab) == before and tab.texts(css(".unplaced li strong")) == unplaced
  expect unplaced.size == 1 and unplaced != ["Heal."] and tab.is_disabled("Make this my usual")
}

test "an action still feels like a habit that has been renamed" {
  tab = open_tab("/")
  click_all(tab, ["My inputs", "Edit the habit Aim"])
  tab.type("Name", "Aim down sights")
  click_all(tab, ["Save", "Pairings"])
  expect tab.texts(css(".jobs li"))[3] == "Lock on Main layer · As usual Head switch"
}

// New habits alone would lead the search to two layers here, with Attack and Aim swapped.
fn open_three_layer_game() -> BrowserTab {
  open_game(
    ordinary_mode(
      "Move, Attack, Aim, Use, Crouch, Dodge, Heal, Map, Inventory, Swap weapon, Torch",
      ["Move + Aim + Attack", "Crouch + Attack"],
    )
  )
}

// Each job's input, and then each job's layers.
fn places(tab: BrowserTab) -> List<Text> {
  layers: List<Text> = tab.texts(css(".jobs small")).map(it => it.cut_text(" · ").0)
  tab.texts(css(".jobs .input-chip")) + layers
}

test "making a layout usual leaves it as it is, through a reload, a backup and a pin in place" {
  set_time_limit(120s)
  home = open_three_layer_game()
  before = places(home)
  expect before[1..3] == ["Soft puff", "Head switch"] and home.texts(css(".figures dd"))[2] == "3"
  home.click("Make this my usual")
  expect places(home) == before
  home.reload()
  away = carried_away(home)
  for tab in [home, away] {
    expect places(tab) == before and tab.count(css(".pin[aria-pressed=true]")) == 0
    expect tab.texts(css(".jobs small")).count(it => it.ends_with("As usual")) == 13
    tab.click("Pin Attack")
    expect places(tab) == before and tab.count(css(".pin[aria-pressed=true]")) == 1
  }
}

test "a copy of a mode starts with the layout that he made his usual" {
  set_time_limit(120s)
  tab = open_three_layer_game()
  before = places(tab)
  click_all(tab, ["Make this my usual", "The game", "New mode", "Start from Playing"])
  tab.type("Name", "Swimming")
  click_all(tab, ["Save", "Pairings"])
  expect tab.attribute("Swimming", "aria-pressed") == "true" and places(tab) == before
}

test "an adopted layout that places everything stays under a higher limit" {
  set_time_limit(120s)
  tab = open_three_layer_game()
  before = places(tab)
  click_all(tab, ["Make this my usual", "My inputs", "4", "Pairings"])
  expect places(tab) == before
}

test "an adopted layout still gives way to a move or a lower limit, and Undo takes it back" {
  set_time_limit(120s)
  tab = open_three_layer_game()
  before = places(tab)
  click_all(tab, ["Make this my usual", "Choose an input for Torch", "Pin to Soft sip"])
  expect tab.attribute("Choose an input for Torch", "aria-description") == "Soft sip"
  click_all(tab, ["Undo", "My inputs", "2", "Pairings"])
  expect tab.texts(css(".figures dd"))[2] == "2"
  click_all(tab, ["Undo", "Undo"])
  expect places(tab) == before and not tab.is_disabled("Make this my usual")
}

test "unticking a pair and ticking it again leaves his usual layout as it was" {
  set_time_limit(120s)
  tab = open_game(
    ordinary_mode(
      "Move, Melee, Aim, Grenade, Torch, Attack, Reload, Dodge, Swap weapon, Map, Inventory",
      ["Move + Attack + Map", "Move + Map + Torch"],
    )
  )

  pair = "Mouth joystick with Soft puff"
  tab.click("Make this my usual")
  before = saved_sheet(tab)
  click_all(tab, ["My inputs", pair, pair])
  after = saved_sheet(tab)
  expect after == before and not after.contains("Different from usual")
}
