fn mode_with(names: [Str]) -> (Mode, List<ActionId>) {
  var mode = Mode { name: "Test" }
  ids = names.map(name => mode.add_action(Action { name }))
  (mode, ids)
}

test "two actions are needed together only if one combination has both" {
  var (mode, ids) = mode_with(["Move", "Aim", "Fire"])
  mode.add_combination([ids[0], ids[1]])
  mode.add_combination([ids[1], ids[2]])
  expect mode.needs_together(:action(ids[1]), :action(ids[0]))
  expect not mode.needs_together(:action(ids[0]), :action(ids[2]))
}

test "a combination needs two actions, and isn't added twice" {
  var (mode, ids) = mode_with(["Move", "Aim"])
  mode.add_combination([ids[0]])
  mode.add_combination([ids[0], ids[1]])
  mode.add_combination([ids[1], ids[0]])
  expect mode.combinations.map(it => mode.title_of(it)) == ["Move + Aim"]
}

test "removing an action drops its pin, and leaves its partners together" {
  var (mode, ids) = mode_with(["Move", "Aim", "Fire"])
  mode.add_combination(ids)
  mode.add_combination([ids[0], ids[1]])
  mode.add_combination([ids[2], ids[0]])
  mode.pins[:action(ids[1])] = InputId(1)
  mode.remove_action(ids[1])
  expect mode.combinations.map(it => mode.title_of(it)) == ["Move + Fire"]
  expect mode.pins.is_empty()
}
