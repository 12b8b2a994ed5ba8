import test_tabs { css, open_tab }

with test_tabs

const inputs = ".jobs .input-chip"

test "a pin moves an action, says what else moved, and can be taken out" {
  tab = open_tab("/")
  tab.click("On horseback")
  proposed = tab.texts(css(inputs))
  tab.click("Choose an input for Gallop")
  tab.click("Pin to Hard puff")

  // Jump is needed with Gallop, and the head switch is the only one that combines with a puff.
  expect tab.texts(css(inputs))[..3] == ["Mouth joystick", "Hard puff", "Head switch"]
  expect tab.is_visible("Jump moved to Head switch.") and tab.is_visible("Toggle")
  expect tab.attribute("Pin Gallop", "aria-pressed") == "true"
  tab.reload()
  tab.click("Pin Gallop")
  expect tab.texts(css(inputs)) == proposed
}

test "an input that clashes with another pin can't be chosen, and says why" {
  tab = open_tab("/")
  tab.click("Pin Attack")
  tab.click("Choose an input for Lock on")
  expect tab.is_disabled("Pin to Soft sip") and not tab.is_disabled("Pin to Head switch")
  expect tab.texts(css(".choice small"))[..4] == [
    "Needs a switch",
    "Attack is pinned here",
    "Doesn't combine with Soft puff, where Attack is pinned",
    "Now Lock on, Map · Your usual",
  ]
}

test "a pin that strands the action's partner warns of that, and then lists it as unplaced" {
  tab = open_tab("/")
  tab.click("Choose an input for Jump")
  expect tab.is_visible("Now Use · Would leave Move unplaced")
  tab.click("Pin to Hard sip")
  expect tab.texts(css(".unplaced li"))
    == ["Move. It's needed with Jump, and no input that suits it combines with Hard sip."]
}
