import random
import ./fixtures {
  head, job, lip, mode_of, ordinary_mode, puff, random_mode, random_ordinary_mode, random_player,
  sip, small_player, taps, unplaced_names,
}
import ./game { Action, ActionId, Frequency }
import ./samples { sample_player }

// Gives a line such as "Sip Jump, Lip Pause" for each layer.
fn described(layout: Layout) -> List<Text> {
  List.filled_by(layout.layer_count, layer => {
    var parts = List<Text>()
    for id, input in layout.player.inputs {
      if layout.job_at(layer, id) is some(found) {
        parts.push("{input.name} {layout.mode.name_of(found)}")
      }
    }

    parts.join(", ")
  })
}

test "the busiest actions get the easiest inputs" {
  var player = small_player()
  player.remove_input(puff)
  mode = mode_of([Action { name: "Use" }, Action { name: "Fire", frequency: :constantly }])
  expect described(propose(player, mode)) == ["Sip Fire, Head Use, Lip Pause"]
}

test "a habit outweighs effort, and a pin outweighs a habit" {
  var player = small_player()
  player.set_habit("jump", lip)
  var mode = mode_of([Action { name: "Vault", frequency: :constantly, feels_like: "Jump" }])
  expect described(propose(player, mode)) == ["Sip Pause, Lip Vault"]
  mode.pins[job(1)] = head
  expect described(propose(player, mode)) == ["Sip Pause, Head Vault"]
}

test "a habit gives way to a combination, even the habit for Pause" {
  var player = small_player()
  player.set_habit("Pause", head)
  player.set_habit("Aim", sip)
  player.set_habit("Fire", puff)
  layout = propose(player, mode_of(taps(["Aim", "Fire"]), together: [[1, 2]]))
  expect described(layout) == ["Sip Aim, Puff Pause, Head Fire"]
}

test "a held action becomes a toggle only when the inputs that he can hold run out" {
  holds =
    ["Aim", "Run", "Duck"].map(name => Action { name, gesture: :hold, may_toggle: name == "Run" })
  var mode = mode_of(holds[..2])
  mode.pins[:pause] = lip
  expect not propose(small_player(), mode).is_toggle(job(2))
  _ = mode.add_action(holds[2])
  layout = propose(small_player(), mode)
  expect described(layout) == ["Sip Aim, Puff Run, Head Duck, Lip Pause"]
  expect mode.jobs().filter(it => layout.is_toggle(it)) == [job(2)]
}

test "when the inputs run out, the rare actions go on a second layer" {
  rare = ["Map", "Bag"].map(name => Action { name, frequency: :rarely })
  mode = mode_of(rare + taps(["Jump", "Use"]) + [Action { name: "Move", gesture: :steer }])
  var player = small_player()
  player.set_habit("Next layer", head)
  expect described(propose(player, mode)) == [
    "Stick Move, Sip Jump, Puff Use, Head Next layer, Lip Pause",
    "Stick Move, Sip Map, Puff Bag, Head Next layer, Lip Pause",
  ]
  player.layer_limit = 1
  expect propose(player, mode).unplaced() == [job(2)]
}

test "Pause gets the only switch, even from an action that's pinned to it" {
  var player = small_player(), mode = mode_of(taps(["Jump"]))
  for id in [puff, head, lip] { player.remove_input(id) }
  mode.pins[job(1)] = sip
  expect described(propose(player, mode)) == ["Sip Pause"]
  player.remove_input(sip)
  expect propose(player, mode).unplaced() == [:pause, job(1)]
}

test "an action keeps its input from one mode to the next" {
  var first = mode_of(taps(["Horn"]))
  first.pins[job(1)] = lip
  layouts =
    propose_all(small_player(), Game { name: "Test", modes: [first, mode_of(taps(["Horn"]))] })
  expect described(layouts[1]) == ["Sip Pause, Lip Horn"]
}

fn unplaced_pins(layout: Layout) -> Int { layout.unplaced().count(it => layout.mode.pins.has(it)) }

test "a higher limit gives more layers only if they place more actions, or more pinned ones" {
  set_time_limit(300s)
  var rng = random.new(each(0..120))
  var (player, mode) = if rng.below(3) > 0 {
    (sample_player(), random_ordinary_mode(edit rng))
  } else {
    (random_player(edit rng, 4 + rng.below(4)), random_mode(edit rng, 4 + rng.below(8)))
  }

  // A third of the modes have pins, and a third follow an earlier mode.
  var pairings = List<NamedPairing>()
  kind = rng.below(3)
  for chosen in mode.jobs()[1..4] {
    input = player.inputs.key_at(1 + rng.below(player.inputs.size - 1))
    if kind == 0 { mode.pins[chosen] = input }
    if kind == 1 {
      pairings.push(NamedPairing { name: mode.name_of(chosen), input })
    }
  }

  earlier = EarlierModes { shown: pairings, unticked: pairings }
  layouts = [1, 2, 3, 4].map(
    limit => propose(Player { ..player, layer_limit: limit }, mode, earlier: earlier)
  )
  for at, lower in layouts {
    for higher in layouts[at + 1..] {
      expect higher.layer_count <= lower.layer_count
        or higher.unplaced().size < lower.unplaced().size
        or unplaced_pins(higher) < unplaced_pins(lower)
    }
  }
}

test "a habit is broken to save a layer" {
  var player = small_player()
  names = ["A", "B", "C", "D"]
  for name in names { player.set_habit(name, sip) }
  layout = propose(Player { ..player, layer_limit: each(2, 3, 4) }, mode_of(taps(names)))
  expect layout.layer_count == 2 and layout.unplaced().is_empty()
}

test "in a crowded mode, a Back that's kept on every layer isn't dropped to make room" {
  set_time_limit(300s)
  var rng = random.new(each(0..40))
  var mode = random_ordinary_mode(edit rng)
  frequency = Frequency.all[rng.below(3)]
  back = Job.action(mode.add_action(Action { name: "Back", frequency, is_on_every_layer: true }))
  layout = propose(Player { ..sample_player(), layer_limit: each(1, 2, 3) }, mode)
  expect layout.pairing_of(back)?.layers.size == layout.layer_count
}

test "an action that's kept on every layer outweighs busier ones, but not a pin" {
  var player = small_player()
  for id in [puff, head] { player.remove_input(id) }
  var mode = mode_of([
    Action { name: "Fire", frequency: :constantly },
    Action { name: "Back", is_on_every_layer: true },
  ])
  expect described(propose(player, mode)) == ["Sip Back, Lip Pause"]
  mode.pins[job(1)] = sip
  expect described(propose(player, mode)) == ["Sip Fire, Lip Pause"]
}

// He has ticked no pairs, so Move can't be placed along with either of the others.
fn steering_or_the_rest() -> (Player, Mode) {
  var player = Player { ..small_player(), pairs: [] }
  player.remove_input(lip)
  (player, ordinary_mode("Move, Jump, Attack", ["Move + Jump", "Move + Attack"]))
}

test "steering is placed, even if two actions give way to it" {
  (player, mode) = steering_or_the_rest()
  layout = propose(player, mode)
  expect described(layout) == ["Stick Move, Sip Pause"]
  expect unplaced_names(layout) == ["Jump", "Attack"]
}

test "steering gives way to a pin, to an action that's kept on every layer, or if it's rare" {
  var (player, mode) = steering_or_the_rest()
  match each("pinned", "kept", "rare") {
    "pinned" => mode.pins[job(2)] = sip
    "kept" => mode.actions[ActionId(2)].is_on_every_layer = true
    else => mode.actions[ActionId(1)].frequency = :rarely
  }

  layout = propose(player, mode)
  expect unplaced_names(layout) == ["Move"]
  if mode.pins.has(job(2)) { expect layout.pairing_of(job(2))?.input == sip }
}

test "on one layer, steering is placed with as many of its partners as combine with it" {
  names = "Attack, Jump, Dodge, Melee, Reload, Use"
  together: List<Text> = names.split_text(", ").list().map(it => "Move + {it}")
  mode = ordinary_mode("Move, {names}", together)
  layout = propose(Player { ..sample_player(), layer_limit: 1 }, mode)
  inputs = mode.jobs().filter_map(it => layout.pairing_of(it)?.input)
  expect inputs.map(it => layout.player.input_name(it)).sorted()
    == ["Hard puff", "Head switch", "Mouth joystick", "Soft puff", "Soft sip"]
  expect layout.unplaced().size == 2
}

test "a layer is added for a second steering action, even if fewer actions are then placed" {
  player = Player { ..small_player(), pairs: [] }
  steering = ["Move", "Look"].map(name => Action { name, gesture: :steer })
  mode = mode_of(steering + taps(["Jump", "Use"]), together: [[2, 3], [2, 4]])
  expect unplaced_names(propose(Player { ..player, layer_limit: 1 }, mode)) == ["Look"]
  layout = propose(player, mode)
  expect layout.layer_count == 2 and unplaced_names(layout) == ["Jump", "Use"]
}

test "a pin of Pause or Next layer on anything but a switch counts for nothing" {
  set_time_limit(120s)
  var rng = random.new(each(0..100))
  var player = random_player(edit rng, 4 + rng.below(4))
  player.inputs[InputId(2)].source = :joystick
  var mode = random_mode(edit rng, 4 + rng.below(6))
  var expected = copy mode
  for pinned in [Job.pause, Job.next_layer, job(2)] {
    // Inputs 1 and 2 are joysticks, and he has no input 0.
    input = InputId(rng.below(5))
    mode.pins[pinned] = input
    if Int(input) > 2 or pinned == job(2) { expected.pins[pinned] = input }
  }

  layout = propose(player, mode)
  expect layout.pairing_of(:pause) is not none
  expect layout == propose(player, expected)
}
