import ./fixtures {
  head, job, lip, long, mode_of, puff, sip, small_player, stick, taps, with_long_presses,
}
import ./game { Action }

fn two_layers(mode: Mode) -> Layout {
  Layout.layered(small_player(), mode, 2, lip, puff) else panic("both inputs are switches")
}

fn on(number: Int, input: InputId, layers: [Int]) -> Pairing {
  Pairing { job: job(number), input, layers }
}

test "Pause and Next layer each need a switch of their own" {
  (player, mode) = (small_player(), mode_of([]))
  expect Layout.single(player, mode, stick) is none
  expect Layout.layered(player, mode, 2, lip, lip) is none
  expect Layout.layered(player, mode, 2, lip, stick) is none
  expect two_layers(mode).job_at(1, lip) == :pause
  expect two_layers(mode).job_at(1, puff) == :next_layer
}

test "an input takes a second action only on another layer" {
  var layout = two_layers(mode_of(taps(["Jump", "Map"])))
  expect layout.add(on(1, sip, [0]))
  expect not layout.add(on(2, sip, [0, 1]))
  expect not layout.add(on(2, lip, [1]))
  expect not layout.add(on(2, sip, [2]))
  expect layout.unplaced() == [job(2)]
  expect layout.add(on(2, sip, [1]))
  expect layout.unplaced().is_empty()
}

test "a layout may have as many layers as he allows, and no more" {
  player = Player { ..small_player(), layer_limit: 2 }
  expect Layout.layered(player, mode_of([]), 2, lip, puff) is not none
  expect Layout.layered(player, mode_of([]), 3, lip, puff) is none
}

test "an action that's kept on every layer can't be put on just some" {
  var layout = two_layers(mode_of([Action { name: "Back", is_on_every_layer: true }]))
  expect not layout.add(on(1, sip, [0]))
  expect not layout.add(on(1, sip, [1, 1]))
  expect layout.add(on(1, sip, [0, 1]))
}

test "actions needed together get inputs that combine, on one layer" {
  mode = mode_of(taps(["Aim", "Fire"]), together: [[1, 2]])
  var layout = two_layers(mode)
  expect layout.add(on(1, sip, [1]))
  expect not layout.add(on(2, sip, [0]))
  expect not layout.add(on(2, head, [0]))
  expect layout.layer_for(mode.combinations[0]) is none
  expect layout.add(on(2, head, [0, 1]))
  expect layout.layer_for(mode.combinations[0]) == 1
}

test "a toggle doesn't excuse inputs that he can't combine" {
  mode =
    mode_of([Action { name: "Aim", gesture: :hold }, Action { name: "Fire" }], together: [[1, 2]])
  var layout = Layout.single(small_player(), mode, lip) else panic("the lip is a switch")
  expect layout.add(on(1, puff, [0])) and layout.is_toggle(job(1))
  expect not layout.add(on(2, sip, [0]))
}

test "with no layers, even Pause is listed as unplaced" {
  expect Layout.bare(Player {}, mode_of(taps(["Jump"]))).unplaced() == [:pause, job(1)]
}

test "a bare layout has Pause wherever it can go, and is empty only while it can't" {
  var mode = mode_of(taps(["Jump"]))
  expect Layout.bare(small_player(), mode).job_at(0, sip) == :pause
  mode.pins[:pause] = head
  expect Layout.bare(small_player(), mode).job_at(0, head) == :pause
  mode.pins[:pause] = stick
  empty = Layout.bare(small_player(), mode)
  expect empty.layer_count == 0
  mode.unpin(:pause)
  expect empty.under_pins_of(mode) is none
}

test "spare inputs go to unplaced actions on every layer, but only where they combine" {
  mode = mode_of(taps(["Aim", "Fire", "Map"]), together: [[1, 2]])
  var player = small_player()
  player.set_combinable(sip, head, false)
  var layout = Layout.layered(player, mode, 2, lip, puff) else panic("both are switches")
  layout.use_spare_inputs()
  expect layout.pairings[2..] == [on(1, sip, [0, 1]), on(3, head, [0, 1])]
}

const long_sipper = with_long_presses(small_player(), [sip])
const long_sip = long(long_sipper, sip)

fn with_long_sip(actions: [Action], together: [List<Int>] = []) -> Layout {
  Layout.layered(long_sipper, mode_of(actions, together: together), 2, lip, puff)
    else panic("both inputs are switches")
}

test "a long press takes a tap or a toggle, but no hold, steering or constant action" {
  var layout = with_long_sip([
    Action { name: "Block", gesture: :hold, may_toggle: false },
    Action { name: "Look", gesture: :steer },
    Action { name: "Fire", frequency: :constantly },
    Action { name: "Run", gesture: :hold },
    Action { name: "Map" },
  ])
  for number in 1..=3 { expect not layout.add(on(number, long_sip, [0])) }

  expect layout.add(on(4, long_sip, [0])) and layout.is_toggle(job(4))
  expect layout.add(on(5, long_sip, [1])) and not layout.is_toggle(job(5))
}

test "a held action is a toggle just if it shares a layer with its switch's long press" {
  var layout = with_long_sip([Action { name: "Run", gesture: :hold }, Action { name: "Map" }])
  shares = each(true, false)
  expect layout.add(on(1, sip, if shares { [0, 1][..] } else { [0][..] }))
  expect layout.add(on(2, long_sip, [1]))
  expect layout.is_toggle(job(1)) == shares
}

test "one that may not be a toggle shares no layer with it, whichever comes first" {
  var layout = with_long_sip([
    Action { name: "Block", gesture: :hold, may_toggle: false },
    Action { name: "Map" },
  ])
  (block, map) = (on(1, sip, [0]), on(2, long_sip, [0]))
  (first, second) = each((block, map), (map, block))
  expect layout.add(first) and not layout.add(second)
  expect layout.add(Pairing { ..second, layers: [1] }) and not layout.is_toggle(job(1))
}

test "actions needed together can't have a switch and its long press" {
  var layout = with_long_sip(taps(["Aim", "Fire"]), together: [[1, 2]])
  expect layout.add(on(1, long_sip, [0]))
  expect not layout.add(on(2, sip, [0])) and layout.add(on(2, head, [0]))
}
