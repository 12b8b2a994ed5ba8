import test_tabs { css, open_tab, role }

with test_tabs

test "a new combination moves its actions to inputs that combine" {
  set_time_limit(120s)
  tab = open_tab("/")
  tab.click("Menus")
  tab.click("The game")
  tab.click("Add a combination")
  for name in ["Confirm", "Back"] {
    tab.click("Actions needed together")
    tab.click(role(:option, name))
  }

  tab.click("Save")
  tab.click("Pairings")
  expect tab.texts(css(".together .input-chip")) == ["Soft puff", "Head switch"]
}

test "a combination of one action, or one that's listed already, is refused" {
  set_time_limit(120s)
  tab = open_tab("/")
  tab.click("The game")
  tab.click("Add a combination")
  for (name, problem) in [
    ("Jump", "Choose at least two actions."),
    ("Move", "That combination is already listed."),
  ] {
    tab.click("Actions needed together")
    tab.click(role(:option, name))
    tab.click("Save")
    expect tab.is_visible(problem)
  }
}

test "a combination can be changed or removed" {
  set_time_limit(120s)
  tab = open_tab("/")
  tab.click("The game")
  tab.click("Edit Move + Sprint")
  tab.click("Actions needed together")
  tab.click(role(:option, "Heal"))
  tab.click("Save")
  tab.click("Edit Move + Jump")
  tab.click("Remove")
  expect tab.texts(css(".combinations li"))
    == ["Move + Lock on + Attack", "Move + Sprint + Heal", "Move + Sneak"]
}
