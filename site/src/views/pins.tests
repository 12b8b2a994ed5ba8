import test_tabs { BrowserTab, css, open_tab }
import ../fixtures { ordinary_mode }
import ../game { Job }
import ../player { InputId }
import ../samples { sample_games }
import ./visits { carried_away, click_all, open_game }

with test_tabs

const inputs = ".jobs .input-chip"

test "a pin moves an action, says what else moved, and can be taken out" {
  tab = open_tab("/")
  tab.click("On horseback")
  proposed = tab.texts(css(inputs))
  tab.click("Choose an input for Gallop")
  tab.click("Pin to Hard puff")

  // Jump is needed with Gallop, and the head switch is the only one that combines with a puff.
  expect tab.texts(css(inputs))[..3] == ["Mouth joystick", "Hard puff", "Head switch"]
  expect tab.is_visible("Jump moved to Head switch.") and tab.is_visible("Toggle")
  expect tab.attribute("Pin Gallop", "aria-pressed") == "true"
  tab.reload()
  tab.click("Pin Gallop")
  expect tab.texts(css(inputs)) == proposed
}

test "an input that clashes with another pin can't be chosen, and says why" {
  tab = open_tab("/")
  tab.click("Pin Attack")
  tab.click("Choose an input for Lock on")
  expect tab.is_disabled("Pin to Soft sip") and not tab.is_disabled("Pin to Head switch")
  expect tab.texts(css(".choice small"))[..4] == [
    "Needs a switch",
    "Attack is pinned here",
    "Doesn't combine with Soft puff, where Attack is pinned",
    "Now Lock on, Map · Your usual",
  ]
}

test "a pin that strands the action's partner warns of that, and then lists it as unplaced" {
  tab = open_tab("/")
  tab.click("Choose an input for Jump")
  expect tab.is_visible("Now Use · Would leave Move unplaced")
  tab.click("Pin to Hard sip")
  expect tab.texts(css(".unplaced li"))
    == ["Move. It's needed with Jump, and no input that suits it combines with Hard sip."]
}

// Reads the setup sheet, and goes back to the pairings.
fn sheet(tab: BrowserTab) -> List<Text> {
  tab.click("Setup sheet")
  lines = tab.texts(css(".mode td, .mode li"))
  expect not lines.is_empty()
  tab.click("Pairings")
  lines
}

fn is_pinned(tab: BrowserTab, name: Str) -> Bool {
  tab.attribute("Pin {name}", "aria-pressed") == "true"
}

fn open_two_layer_game() -> BrowserTab {
  actions = "Move, Use, Sprint, Crouch, Dodge, Reload, Heal, Grenade, Swap weapon, Torch"
  open_game(ordinary_mode(actions, ["Move + Sprint"]))
}

test "a pin in place swaps no inputs, and nor does taking it off" {
  actions = "Move, Attack, Use, Dodge, Heal, Map, Grenade, Torch"
  tab = open_game(ordinary_mode(actions, ["Move + Dodge"]))
  before = sheet(tab)
  tab.click("Pin Map")
  expect sheet(tab) == before and is_pinned(tab, "Map")
  tab.click("Pin Map")
  expect sheet(tab) == before and not is_pinned(tab, "Map")
}

test "a pin in place adds no layer, even after a reload" {
  tab = open_two_layer_game()
  before = sheet(tab)
  tab.click("Pin Crouch")
  expect tab.texts(css(".figures dd")) is ["11 of 11", _, "2", _]
  expect sheet(tab) == before
  tab.reload()
  expect sheet(tab) == before and is_pinned(tab, "Crouch")
}

test "in a game that doesn't fit, a pin in place leaves the same actions unplaced" {
  set_time_limit(120s)
  mode = ordinary_mode(
    "Move, Attack, Jump, Aim, Use, Sprint, Crouch, Dodge, Reload, Map, Inventory, Grenade, Melee, Torch",
    [
      "Move + Jump", "Move + Dodge", "Move + Melee", "Move + Reload", "Move + Aim + Attack",
      "Move + Sprint + Jump", "Jump + Attack",
    ],
  )
  tab = open_game(mode, layer_limit: 2)
  before = sheet(tab)
  names = mode.jobs().map(job => mode.name_of(job)) + ["Pause", "Next layer"]
  for name in names.filter(it => not tab.is_disabled("Pin {it}")) {
    tab.click("Pin {name}")
    expect sheet(tab) == before and is_pinned(tab, name)
    tab.click("Pin {name}")
  }
}

test "after a move, pinning all the rest changes nothing, here or from a backup" {
  set_time_limit(120s)
  home = open_two_layer_game()
  home.click("Choose an input for Torch")
  home.click("Pin to Hard sip")
  expect home.attribute("Choose an input for Torch", "aria-description") == "Hard sip"
  (before, names) = (sheet(home), home.texts(css(".jobs strong")))
  for name in reverse names.filter(it => it != "Torch") {
    home.click("Pin {name}")
    expect sheet(home) == before
  }

  away = carried_away(home)
  expect sheet(away) == before and names.all(name => is_pinned(away, name))
}

test "two pins on one input get a second layer, even if that places no more in all" {
  tab = open_tab("/")
  click_all(tab, ["On horseback", "Pin Dismount", "Choose an input for Jump"])
  expect tab.is_visible("Now Dismount · Would leave Ride unplaced")
  tab.click("Pin to Hard sip")
  expect tab.texts(css(".unplaced li strong")) == ["Ride."]
  expect tab.texts(css(".figures dd"))[2] == "2"
}

test "a move says when it sends another action to a later layer" {
  tab = open_tab("/")
  click_all(tab, ["Choose an input for Attack", "Pin to Soft sip"])
  expect tab.texts(css(".jobs small"))[2] == "Layer 2 · As usual"
  expect tab.is_visible(
    "Jump moved to Layer 2. Sneak moved to Main layer. Heal moved to Soft puff."
  )
}

test "a pin holds its input and not its layer, and he's told when that changes" {
  tab = open_tab("/")
  click_all(tab, ["Pin Jump", "Choose an input for Attack", "Pin to Soft sip"])
  expect tab.texts(css(".jobs li"))[2] == "Jump Layer 2 · As usual Soft sip"
  expect is_pinned(tab, "Jump") and tab.screen().contains("Jump moved to Layer 2.")
}

test "an input that has a pin on each layer that he allows can't take another" {
  tab = open_tab("/")
  click_all(tab, ["Pin Jump", "Pin Heal", "Choose an input for Attack"])
  expect not tab.is_disabled("Pin to Soft sip")
  click_all(tab, ["Cancel", "My inputs", "2", "Pairings", "Choose an input for Attack"])
  expect tab.is_disabled("Pin to Soft sip") and not tab.is_disabled("Pin to Head switch")
  expect tab.attribute("Pin to Soft sip", "aria-description") == "The pins wouldn't all fit"
}

test "if Next layer's pin can't be kept, the actions that needed a layer say so" {
  var mode = copy sample_games()[0].modes[0]
  for job in [Job.pause, Job.next_layer] { mode.pins[job] = InputId(7) }
  tab = open_game(mode)
  expect tab.texts(css(".unplaced li")) == ["Sneak", "Map"].map(name => {
    "{name}. Every input that could do it is taken, and there can't be more layers while Next layer is pinned to Side sip."
  })

  expect tab.texts(css(".jobs li")).last() == "Next layer Not used"
  tab.click("Pin Next layer")
  expect tab.texts(css(".figures dd"))[0] == "10 of 10"
}
