import random
import test_tabs { BrowserTab, css, open_tab }
import ../fixtures { ordinary_mode, random_ordinary_mode }
import ./visits { open_game }

with test_tabs

fn rehearsing() -> BrowserTab {
  tab = open_tab("/")
  tab.click("Rehearse")
  tab
}

fn coaching(tab: BrowserTab) -> Text { tab.texts(css(".coach p")).join("") }

fn lit(tab: BrowserTab) -> List<Text> { tab.texts(css(".lamps .lit")) }

test "a combination is rehearsed one click at a time, and a wrong move is explained" {
  tab = rehearsing()
  expect coaching(tab) == "Use Mouth joystick for Move."
  for pad in ["Mouth joystick", "Soft sip"] { tab.click(pad) }

  expect coaching(tab) == "Let go of Soft sip." and lit(tab) == ["Move", "Jump"]
  tab.click("Soft puff")
  expect coaching(tab) == "You can't combine Soft puff with Soft sip. Let go of that first."
  for pad in ["Soft sip", "Soft puff"] { tab.click(pad) }

  expect tab.is_visible("0 of 8 done")
  tab.click("Head switch")
  expect lit(tab) == ["Move", "Lock on", "Attack"] and tab.is_visible("1 of 8 done")
  tab.click("Next drill")
  expect lit(tab).is_empty() and tab.texts(css(".stage h2")) == ["Move + Jump"]
}

test "following the highlighted pad finishes every drill" {
  tab = rehearsing()
  for drill in 0..8 {
    if drill > 0 { tab.click("Next drill") }
    while tab.count(css(".hinted")) > 0 { tab.click(css(".hinted")) }
  }

  expect coaching(tab) == "That's every drill in this mode." and tab.is_visible("8 of 8 done")
  tab.click("Menus")
  expect tab.is_visible("0 of 2 done")
}

test "the pads show the jobs of the layer that he's on" {
  tab = rehearsing()
  tab.click("Get back from Layer 2")
  expect tab.texts(css(".layers [aria-current=true]")) == ["Layer 2"]
  expect tab.texts(css(".pad strong"))
    == ["Move", "Sneak", "Heal", "Map", "Sprint (toggle)", "Use", "Next layer", "Pause"]
  expect coaching(tab) == "Use Side sip to go to Main layer."
}

test "a number key holds its input until it's let go, but only on this screen" {
  tab = open_tab("/")
  tab.press("8")
  tab.click("Rehearse")
  tab.click("Move + Sprint")
  tab.press("5")
  tab.key_down("1")
  expect lit(tab) == ["Move", "Sprint"]
  tab.key_up("1")
  expect lit(tab) == ["Sprint"] and coaching(tab) == "That's it."
}

test "a pair that's too hard is unticked, and the rehearsal starts over on the new layout" {
  tab = rehearsing()
  tab.click("Move + Sprint")
  for pad in ["Hard puff", "Mouth joystick"] { tab.click(pad) }

  tab.click("I can't do Mouth joystick with Hard puff")
  expect lit(tab).is_empty() and tab.count(css(".passed")) == 0
  tab.click("My inputs")
  expect tab.attribute("Hard puff with Mouth joystick", "aria-pressed") == "false"
}

test "the portrait lights up just what he's holding" {
  tab = rehearsing()
  for pad in ["Head switch", "Soft sip"] { tab.click(pad) }

  parts = ["joystick", "sip", "puff", "head"]
  expect parts.map(part => tab.count(css(".scene .on.from-{part}"))) == [0, 1, 0, 1]
}

test "a key that's held when he leaves the window doesn't stick" {
  tab = rehearsing()
  tab.key_down("1")
  expect lit(tab) == ["Move"]
  tab.hide()
  tab.show()
  expect lit(tab).is_empty()
}

test "a pin in place leaves a finished drill done" {
  tab = rehearsing()
  for pad in ["Mouth joystick", "Head switch", "Soft puff"] { tab.click(pad) }

  expect tab.is_visible("1 of 8 done")
  for button in ["Pairings", "Pin Attack", "Rehearse"] { tab.click(button) }

  expect tab.is_visible("1 of 8 done")
}

test "whichever pin goes on or comes off in place, the rehearsal is just as he left it" {
  set_time_limit(120s)
  tab = rehearsing()
  (game, mode) = each(
    ("Emberfall", "On foot"),
    ("Emberfall", "Menus"),
    ("Switchback Rally", "Driving 1 unplaced"),
  )
  tab.type("Game", game)
  tab.click(mode)
  while tab.count(css(".hinted")) > 0 { tab.click(css(".hinted")) }

  tab.click("Next drill")
  tab.click("Mouth joystick")
  before = tab.texts(css("main"))
  expect tab.count(css(".passed")) == 1 and lit(tab).size == 1
  tab.click("Pairings")
  names = tab.texts(css(".jobs strong")).filter(name => not tab.is_disabled("Pin {name}"))
  for name in names + names.reversed() {
    for button in ["Pairings", "Pin {name}", "Rehearse"] { tab.click(button) }

    expect tab.texts(css("main")) == before
  }
}

test "a pin that moves an action starts the drills over" {
  tab = rehearsing()
  for pad in ["Mouth joystick", "Head switch", "Soft puff"] { tab.click(pad) }

  for button in ["Pairings", "Choose an input for Attack", "Pin to Soft sip", "Rehearse"] {
    tab.click(button)
  }

  expect lit(tab).is_empty() and tab.count(css(".passed")) == 0
}

test "a first drill that's on Layer 2 starts there" {
  tab = open_game(ordinary_mode("Move, Attack, Jump, Aim, Use, Sprint, Crouch, Dodge, Map", []))
  for button in ["Make this my usual", "Rehearse"] { tab.click(button) }

  expect tab.texts(css(".stage h2")) == ["Pause from Layer 2"]
  expect tab.texts(css(".layers [aria-current=true]")) == ["Layer 2"]
}

test "however he comes to a drill, it starts on the layer that it names, and the hints finish it" {
  set_time_limit(300s)
  var rng = random.new(each(0..6))
  var mode = random_ordinary_mode(edit rng)
  mode.combinations.truncate(rng.below(2))
  tab = open_game(mode, layer_limit: 2 + rng.below(3))
  for button in ["Make this my usual", "Rehearse"] { tab.click(button) }

  titles = tab.texts(css(".drills button"))
  for at, title in titles {
    if at > 0 {
      tab.click(if rng.below(2) == 0 { "Next drill" } else { title })
    }

    (_, named) = title.cut_text(" from ")
    expect tab.texts(css(".layers [aria-current=true]")) == [named else "Main layer"]
    while tab.count(css(".hinted")) > 0 { tab.click(css(".hinted")) }

    expect tab.is_visible("{at + 1} of {titles.size} done")
  }
}

test "a finished drill stays done while he rehearses another mode" {
  tab = rehearsing()
  for pad in ["Mouth joystick", "Head switch", "Soft puff"] { tab.click(pad) }

  for button in ["Menus", "Soft puff", "On foot"] { tab.click(button) }

  expect tab.is_visible("1 of 8 done")
}

const places: List<(Text, Text)> = [
  ("Emberfall", "On foot"),
  ("Emberfall", "On horseback"),
  ("Emberfall", "Menus"),
  ("Switchback Rally", "Driving 1 unplaced"),
]

test "whatever he rehearses in between, each mode is as he left it" {
  set_time_limit(300s)
  var rng = random.new(each(0..3))
  tab = rehearsing()
  var left = Map<Text, List<Text>>()
  for _ in 0..10 {
    (game, mode) = places[rng.below(places.size)]
    tab.type("Game", game)
    tab.click(mode)
    if left.get(mode) is some(screen) { expect tab.texts(css("main")) == screen }

    for _ in 0..1 + rng.below(4) {
      tab.click(css(if tab.count(css(".hinted")) > 0 { ".hinted" } else { ".coach button" }))
    }

    left[mode] = tab.texts(css("main"))
  }
}

test "a key that's let go in another mode doesn't stick" {
  tab = rehearsing()
  tab.key_down("1")
  expect lit(tab) == ["Move"]
  tab.click("Menus")
  tab.key_up("1")
  tab.click("On foot")
  expect lit(tab).is_empty()
}
