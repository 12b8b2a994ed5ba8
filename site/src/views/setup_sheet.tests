import random
import test_tabs { BrowserTab, css, open_tab }
import ../fixtures {
  move_and_attack, one_switch_player, ordinary_mode, random_ordinary_mode, three_switch_player,
}
import ../game { ActionId, Gesture }
import ../player { LayerLimit }
import ../sheet { legend }
import ./visits { click_all, open_game, open_game_as, saved_sheet }

with test_tabs

test "the sheet shows every mode, with a column for each layer" {
  tab = open_tab("/")
  tab.click("Setup sheet")
  expect tab.texts(css(".mode h3")) == ["On foot", "On horseback", "Menus"]
  expect tab.texts(css(".mode:first-of-type td")).chunks(3).map(row => row.join(" | ")) == [
    "Mouth joystick | Move | Move",
    "Soft puff | Attack | Sneak (hold)",
    "Soft sip | Jump | Heal",
    "Head switch | Lock on (hold) | Map",
    "Hard puff | Sprint (toggle) | Sprint (toggle)",
    "Hard sip | Use | Use",
    "Side sip | Go to Layer 2 | Go to Main layer",
    "Side puff | Pause | Pause",
  ]
  expect tab.is_visible("Gallop: Head switch, not Hard puff")
}

test "the open game's sheet lists what's unplaced, on the screen and in the file" {
  tab = open_tab("/")
  tab.click("Setup sheet")
  tab.type("Game", "Switchback Rally")
  expect tab.texts(css(".mode h4")) == ["Unplaced", "Needed together"]
  expect saved_sheet(tab).contains("Unplaced\n  Boost: ")
  expect tab.downloads() is [file] and file.name == "Switchback Rally setup.txt"
}

// Copies out the one mode on the screen, in the form that the file has.
fn copied_from_screen(tab: BrowserTab) -> Text {
  layers = tab.texts(css(".mode th"))[1..]
  rows = tab.texts(css(".mode td")).chunks(layers.size + 1).list()
  var text = "\n== {tab.texts(css(".mode h3")).join("")} ==\n"
  for at, layer in layers {
    text.add("\n{layer}\n")
    for row in rows { text.add("  {row[0]}: {row[at + 1]}\n") }
  }

  for at, heading in tab.texts(css(".mode h4")) {
    text.add("\n{heading}\n")
    for line in tab.texts(css(".notes ul:nth-of-type({at + 1}) li")) { text.add("  {line}\n") }
  }

  text
}

// The file's words are proved, and no claim can say what a view draws.
test "the screen says just what the file does" {
  set_time_limit(120s)
  var rng = random.new(each(0..12))
  tab = open_game(random_ordinary_mode(edit rng), layer_limit: 1 + rng.below(4))
  file = saved_sheet(tab)
  expect file == "Setup sheet for Test\n{legend}\n{copied_from_screen(tab)}"
}

test "ticking \"Keep it on every layer\" puts a crowded game's Back on every layer of the sheet" {
  actions = "Move, Attack, Jump, Aim, Use, Sprint, Crouch, Dodge, Reload, Melee, Swap weapon, Back"
  tab = open_game(ordinary_mode(actions, []), layer_limit: 2)
  click_all(tab, ["The game", "Edit Back", "Keep it on every layer", "Save", "Setup sheet"])
  expect tab.texts(css(".mode th")) == ["Input", "Main layer", "Layer 2"]
  expect tab.texts(css(".mode td")).chunks(3).list().any(row => row is [_, "Back", "Back"])
}

const many_actions = "Move, Attack, Jump, Aim, Use, Sprint, Crouch, Dodge, Reload, Heal, Map, Inventory, Grenade, Melee, Swap weapon, Torch, Accelerate"

// The name has two words, and a chip of two lines is 44 pixels high.
fn breaks_a_word(tab: BrowserTab) -> Bool {
  tab.bounding_box(css(".mode .input-chip", text: "Mouth joystick")).height > 50.0
}

test "on four layers, an input's name isn't broken in the middle of a word" {
  set_time_limit(120s)
  tab = open_game(ordinary_mode(many_actions, ["Move + Jump"]), layer_limit: 4)
  tab.resize(900, 800)
  tab.click("Setup sheet")
  expect tab.count(css(".mode th")) == 5 and not breaks_a_word(tab)
}

test "on any number of layers and in any window, the sheet fits and keeps its words whole" {
  set_time_limit(300s)
  layer_limit: LayerLimit = each(1, 2, 3, 4)
  tab = open_game(ordinary_mode(many_actions, ["Move + Jump"]), layer_limit: layer_limit)
  tab.click("Setup sheet")
  expect tab.count(css(".mode th")) == layer_limit + 1
  for width in [390, 720, 900, 1280] {
    tab.resize(width, 800)
    expect not breaks_a_word(tab) and not tab.overflows_horizontally(css("html"))

    // On a phone the table may scroll, but paper is about 720 pixels wide, and can't.
    table = tab.bounding_box(css(".mode table"))
    expect width < 720 or table.width <= tab.bounding_box(css(".settings")).width
  }
}

test "a long press has its own line after its switch, and the sheet gives its time" {
  set_time_limit(120s)
  var mode = move_and_attack()
  (gesture, attack, time) =
    each((Gesture.tap, "Attack", "1 second"), (Gesture.hold, "Attack (toggle)", "0.5 seconds"))
  mode.actions[ActionId(2)].gesture = gesture
  tab = open_game_as(one_switch_player(), mode)
  click_all(tab, ["My inputs", time])
  file = saved_sheet(tab)
  expect copied_from_screen(tab).contains("  Puff: {attack}\n  Puff (long press): Pause\n")
  lead = "{legend} A long press takes {time}."
  expect tab.texts(css(".paper hgroup p")) == [lead]
  expect file == "Setup sheet for Test\n{lead}\n{copied_from_screen(tab)}"
}

test "a sheet that has no long press gives no time, even if he has ticked some" {
  tab = open_game_as(three_switch_player(), move_and_attack())
  tab.click("Setup sheet")
  expect tab.texts(css(".paper hgroup p")) == [legend]
}
