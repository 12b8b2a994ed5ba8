import random
import test_tabs { BrowserTab, css, open_tab, wait }
import ../fixtures {
  adventure, job, long, mode_of, move_and_attack, one_switch_player, ordinary_mode, puff,
  random_ordinary_mode, sip, taps, three_switch_player, two_switch_player,
}
import ../game { Mode }
import ../player { Player }
import ./visits { click_all, open_game, open_game_as }

with test_tabs

fn rehearsing() -> BrowserTab {
  tab = open_tab("/")
  tab.click("Rehearse")
  tab
}

fn coaching(tab: BrowserTab) -> Text { tab.texts(css(".coach p")).join("") }

fn lit(tab: BrowserTab) -> List<Text> { tab.texts(css(".lamps .lit")) }

test "a combination is rehearsed one click at a time, and a wrong move is explained" {
  tab = rehearsing()
  expect coaching(tab) == "Use Mouth joystick for Move."
  click_all(tab, ["Mouth joystick", "Soft sip"])
  expect coaching(tab) == "Let go of Soft sip." and lit(tab) == ["Move", "Jump"]
  tab.click("Soft puff")
  expect coaching(tab) == "You can't combine Soft puff with Soft sip. Let go of that first."
  click_all(tab, ["Soft sip", "Soft puff"])
  expect tab.is_visible("0 of 8 done")
  tab.click("Head switch")
  expect lit(tab) == ["Move", "Lock on", "Attack"] and tab.is_visible("1 of 8 done")
  tab.click("Next drill")
  expect lit(tab).is_empty() and tab.texts(css(".stage h2")) == ["Move + Jump"]
}

test "following the highlighted pad finishes every drill" {
  tab = rehearsing()
  for drill in 0..8 {
    if drill > 0 { tab.click("Next drill") }
    while tab.count(css(".hinted")) > 0 { tab.click(css(".hinted")) }
  }

  expect coaching(tab) == "That's every drill in this mode." and tab.is_visible("8 of 8 done")
  tab.click("Menus")
  expect tab.is_visible("0 of 2 done")
}

test "the pads show the jobs of the layer that he's on" {
  tab = rehearsing()
  tab.click("Get back from Layer 2")
  expect tab.texts(css(".layers [aria-current=true]")) == ["Layer 2"]
  expect tab.texts(css(".pad strong"))
    == ["Move", "Sneak", "Heal", "Map", "Sprint (toggle)", "Use", "Next layer", "Pause"]
  expect coaching(tab) == "Use Side sip to go to Main layer."
}

test "a number key holds its input until it's let go, but only on this screen" {
  tab = open_tab("/")
  tab.press("8")
  tab.click("Rehearse")
  tab.click("Move + Sprint")
  tab.press("5")
  tab.key_down("1")
  expect lit(tab) == ["Move", "Sprint"]
  tab.key_up("1")
  expect lit(tab) == ["Sprint"] and coaching(tab) == "That's it."
}

test "a pair that's too hard is unticked, and the rehearsal starts over on the new layout" {
  tab = rehearsing()
  tab.click("Move + Sprint")
  click_all(tab, ["Hard puff", "Mouth joystick"])
  tab.click("I can't do Mouth joystick with Hard puff")
  expect lit(tab).is_empty() and tab.count(css(".passed")) == 0
  tab.click("My inputs")
  expect tab.attribute("Hard puff with Mouth joystick", "aria-pressed") == "false"
}

test "the portrait lights up just what he's holding" {
  tab = rehearsing()
  click_all(tab, ["Head switch", "Soft sip"])
  parts = ["joystick", "sip", "puff", "head"]
  expect parts.map(part => tab.count(css(".scene .on.from-{part}"))) == [0, 1, 0, 1]
}

test "a key that's held when he leaves the window doesn't stick" {
  tab = rehearsing()
  tab.key_down("1")
  expect lit(tab) == ["Move"]
  tab.hide()
  tab.show()
  expect lit(tab).is_empty()
}

test "a pin in place leaves a finished drill done" {
  tab = rehearsing()
  click_all(tab, ["Mouth joystick", "Head switch", "Soft puff"])
  expect tab.is_visible("1 of 8 done")
  click_all(tab, ["Pairings", "Pin Attack", "Rehearse"])
  expect tab.is_visible("1 of 8 done")
}

test "whichever pin goes on or comes off in place, the rehearsal is just as he left it" {
  set_time_limit(120s)
  tab = rehearsing()
  (game, mode) = each(
    ("Emberfall", "On foot"),
    ("Emberfall", "Menus"),
    ("Switchback Rally", "Driving 1 unplaced"),
  )
  tab.type("Game", game)
  tab.click(mode)
  while tab.count(css(".hinted")) > 0 { tab.click(css(".hinted")) }

  tab.click("Next drill")
  tab.click("Mouth joystick")
  before = tab.texts(css("main"))
  expect tab.count(css(".passed")) == 1 and lit(tab).size == 1
  tab.click("Pairings")
  names = tab.texts(css(".jobs strong")).filter(name => not tab.is_disabled("Pin {name}"))
  for name in names + names.reversed() {
    click_all(tab, ["Pairings", "Pin {name}", "Rehearse"])
    expect tab.texts(css("main")) == before
  }
}

test "a pin that moves an action starts the drills over" {
  tab = rehearsing()
  click_all(tab, ["Mouth joystick", "Head switch", "Soft puff"])
  click_all(tab, ["Pairings", "Choose an input for Attack", "Pin to Soft sip", "Rehearse"])
  expect lit(tab).is_empty() and tab.count(css(".passed")) == 0
}

test "a first drill that's on Layer 2 starts there" {
  tab = open_game(ordinary_mode("Move, Attack, Jump, Aim, Use, Sprint, Crouch, Dodge, Map", []))
  click_all(tab, ["Make this my usual", "Rehearse"])
  expect tab.texts(css(".stage h2")) == ["Pause from Layer 2"]
  expect tab.texts(css(".layers [aria-current=true]")) == ["Layer 2"]
}

test "however he comes to a drill, it starts on the layer that it names, and the hints finish it" {
  set_time_limit(300s)
  var rng = random.new(each(0..6))
  var mode = random_ordinary_mode(edit rng)
  mode.combinations.truncate(rng.below(2))
  tab = open_game(mode, layer_limit: 2 + rng.below(3))
  click_all(tab, ["Make this my usual", "Rehearse"])
  titles = tab.texts(css(".drills button"))
  for at, title in titles {
    if at > 0 {
      tab.click(if rng.below(2) == 0 { "Next drill" } else { title })
    }

    (_, named) = title.cut_text(" from ")
    expect tab.texts(css(".layers [aria-current=true]")) == [named else "Main layer"]
    while tab.count(css(".hinted")) > 0 { tab.click(css(".hinted")) }

    expect tab.is_visible("{at + 1} of {titles.size} done")
  }
}

test "a finished drill stays done while he rehearses another mode" {
  tab = rehearsing()
  click_all(tab, ["Mouth joystick", "Head switch", "Soft puff"])
  click_all(tab, ["Menus", "Soft puff", "On foot"])
  expect tab.is_visible("1 of 8 done")
}

const places: List<(Text, Text)> = [
  ("Emberfall", "On foot"),
  ("Emberfall", "On horseback"),
  ("Emberfall", "Menus"),
  ("Switchback Rally", "Driving 1 unplaced"),
]

test "whatever he rehearses in between, each mode is as he left it" {
  set_time_limit(300s)
  var rng = random.new(each(0..3))
  tab = rehearsing()
  var left = Map<Text, List<Text>>()
  for _ in 0..10 {
    (game, mode) = places[rng.below(places.size)]
    tab.type("Game", game)
    tab.click(mode)
    if left.get(mode) is some(screen) { expect tab.texts(css("main")) == screen }

    for _ in 0..1 + rng.below(4) {
      tab.click(css(if tab.count(css(".hinted")) > 0 { ".hinted" } else { ".coach button" }))
    }

    left[mode] = tab.texts(css("main"))
  }
}

test "a key that's let go in another mode doesn't stick" {
  tab = rehearsing()
  tab.key_down("1")
  expect lit(tab) == ["Move"]
  tab.click("Menus")
  tab.key_up("1")
  tab.click("On foot")
  expect lit(tab).is_empty()
}

fn rehearsing_as(player: Player, mode: Mode) -> BrowserTab {
  tab = open_game_as(player, mode)
  tab.click("Rehearse")
  tab
}

// Puff has the key 2. It's Attack, and its long press is Pause.
fn one_switch_rehearsal() -> BrowserTab { rehearsing_as(one_switch_player(), move_and_attack()) }

test "a key that's let go before the time makes the short press alone" {
  tab = one_switch_rehearsal()
  (time, held_for) = each(("1 second", 300ms), ("2 seconds", 1200ms))
  click_all(tab, ["My inputs", time, "Rehearse"])
  tab.key_down("2")
  wait(held_for)
  expect lit(tab).is_empty()
  tab.key_up("2")
  expect lit(tab) == ["Attack"]
  wait(3s)
  expect lit(tab).is_empty()
}

test "a key that's held for the time makes the long press alone" {
  tab = one_switch_rehearsal()
  tab.key_down("1")
  tab.key_down("2")
  wait(1200ms)
  expect lit(tab) == ["Paused"]
  tab.key_up("2")
  wait(3s)
  expect lit(tab) == ["Paused"] and tab.is_visible("0 of 2 done")
  expect coaching(tab) == "Use Puff (long press) to go on playing."
}

test "two short presses don't add up to a long one" {
  tab = one_switch_rehearsal()
  for _ in 0..2 {
    tab.key_down("2")
    wait(700ms)
    tab.key_up("2")
    expect lit(tab) == ["Attack"]
  }
}

test "a key that's down when he leaves the window or the drill makes neither press" {
  tab = one_switch_rehearsal()
  tab.key_down("2")
  if each(true, false) {
    tab.hide()
    tab.show()
  } else {
    tab.click("Next drill")
  }

  wait(2s)
  tab.key_up("2")
  expect lit(tab).is_empty()
}

test "where its long press does nothing, a key works at once, for as long as it's held" {
  tab = rehearsing_as(three_switch_player(), move_and_attack())
  tab.key_down("3")
  expect lit(tab) == ["Attack"]
  wait(3s)
  expect lit(tab) == ["Attack"]
  tab.key_up("3")
  expect lit(tab).is_empty()
}

test "a long press has a pad that takes one click, and can be ruled out if it's too hard" {
  tab = one_switch_rehearsal()
  expect not tab.is_visible("I can't long-press Puff")
  tab.click("Next drill")
  expect coaching(tab) == "Use Puff (long press) to pause."
  expect tab.texts(css(".pad kbd")) == ["1", "2", "hold 2"]
  tab.click("Puff (long press)")
  expect lit(tab) == ["Paused"] and tab.is_visible("1 of 2 done")
  tab.click("I can't long-press Puff")
  expect tab.is_visible("Puff (long press) is gone.")
  tab.click("Pairings")
  expect tab.attribute("Choose an input for Pause", "aria-description") == "Puff"
  expect tab.texts(css(".unplaced li strong")) == ["Attack."]
}

test "a drill on a later layer can rule out the long press that leads there" {
  tab = rehearsing_as(three_switch_player(), adventure())
  tab.click("Move + Dodge")
  expect coaching(tab) == "Use Sip (long press) to go to Layer 2."
  expect tab.texts(css(".too-hard button")).last() == "I can't long-press Sip"
}

// Jump and Dodge are needed together, and both switches' long presses are in use.
fn pinned_pair(is_jump_long: Bool, is_dodge_long: Bool) -> BrowserTab {
  player = two_switch_player(true)
  var mode = mode_of(taps(["Jump", "Dodge", "Use"]), together: [[1, 2]])
  mode.pins[job(1)] = if is_jump_long { long(player, sip) } else { sip }
  mode.pins[job(2)] = if is_dodge_long { long(player, puff) } else { puff }
  rehearsing_as(player, mode)
}

test "two keys that go down at once make any combination of short and long presses" {
  is_long = [each(true, false), each(true, false)]
  tab = pinned_pair(is_long[0], is_long[1])
  expect tab.is_visible("I can't do Sip with Puff")
  for key in ["1", "2"] { tab.key_down(key) }
  for at, key in ["1", "2"] {
    wait(200ms)
    if not is_long[at] { tab.key_up(key) }
  }

  if is_long.has(true) { wait(700ms) }
  expect lit(tab) == ["Jump", "Dodge"] and tab.count(css(".passed")) == 1
}

// A long press's key stays down, and so does any other unless its long press is being timed.
fn follow_by_keys(tab: BrowserTab) {
  var down = Set<Text>()
  for _ in 0..12 {
    label = tab.texts(css(".hinted kbd")).first() else break
    key = label.strip_prefix("hold ") else label
    if down.swap_remove(key) { tab.key_up(key) }
    tab.key_down(key)
    if key != label { wait(1100ms) }
    if tab.count(css(".timing")) > 0 { tab.key_up(key) } else { down.add(key) }
  }

  for key in down { tab.key_up(key) }
}

test "with long presses, the hints finish every drill, by pads and by keys" {
  set_time_limit(300s)
  tab = match each(0..4) {
    0 => rehearsing_as(three_switch_player(), adventure())
    1 => pinned_pair(false, false)
    2 => pinned_pair(false, true)
    else => pinned_pair(true, true)
  }

  (by_keys, count) = (each(true, false), tab.count(css(".drills button")))
  for at in 0..count {
    if at > 0 { tab.click("Next drill") }
    if by_keys { follow_by_keys(tab) }
    while not by_keys and tab.count(css(".hinted")) > 0 { tab.click(css(".hinted")) }

    expect tab.is_visible("{at + 1} of {count} done")
  }
}

test "unticking a pair and ticking it again leaves a finished drill done" {
  tab = rehearsing()
  pair = "Mouth joystick with Soft puff"
  click_all(tab, [
    "Mouth joystick",
    "Head switch",
    "Soft puff",
    "My inputs",
    pair,
    pair,
    "Rehearse",
  ])
  expect tab.is_visible("1 of 8 done")
}

// A real list of games jumps to the one whose name starts with what's typed.
fn rehearsing_beside(game: Str) -> BrowserTab {
  tab = open_tab("/")
  expect tab.bounding_box("Game").width > 0  // This moves the test to Chromium.
  click_all(tab, ["The game", "Edit game"])
  tab.type("Name", game)
  click_all(tab, ["Save", "Rehearse"])
  tab.type("Game", "Switchback Rally")
  tab.focus("Game")
  tab
}

test "the number keys work once he has chosen a game from the list, and don't choose another" {
  set_time_limit(120s)
  tab = rehearsing_beside("2K Hoops")
  tab.key_down("1")
  expect lit(tab) == ["Steer"]
  tab.key_down("2")
  expect lit(tab) == ["Steer", "Brake"] and tab.is_visible("Driving")
}

test "a digit in the name of a new game is typed, and presses nothing" {
  tab = rehearsing()
  tab.click("New game")
  tab.focus("Name")
  tab.key_down("1")
  expect tab.value("Name") == "1" and tab.count(css(".lamps .lit")) == 0
  tab.click("Cancel")
  expect lit(tab).is_empty()
}

test "wherever the focus is on Rehearse, a number key works its input and does nothing else" {
  set_time_limit(300s)
  tab = rehearsing_beside(each("1 Lap", "9 Lives"))
  for stop in 0..60 {
    for key in ["1", "9"] {
      tab.key_down(key)
      tab.key_repeat(key)
      expect tab.is_visible("Driving") and lit(tab) == if key == "1" { ["Steer"] } else { [] }
      tab.key_up(key)
    }

    tab.press("tab")
    if tab.is_focused("Game") {
      expect stop > 20
      return
    }
  }

  panic("Tab never came round to the list of games")
}

test "renaming the mode clears a finished drill, and so does a limit that moves nothing" {
  tab = rehearsing()
  first_drill = ["Mouth joystick", "Soft puff", "Head switch"]
  click_all(tab, first_drill)
  expect tab.is_visible("1 of 8 done")
  click_all(tab, ["The game", "Edit mode"])
  tab.type("Name", "Walking")
  click_all(tab, ["Save", "Rehearse"])
  expect tab.is_visible("0 of 8 done")

  click_all(tab, first_drill)
  expect tab.is_visible("1 of 8 done")
  click_all(tab, ["My inputs", "4", "Rehearse"])
  expect tab.is_visible("0 of 8 done")
}
