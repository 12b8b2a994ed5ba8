import random
import ./drawing { disturb, game_without_long_presses, reopened }
import ./fixtures { lip, mode_of, ordinary_mode, puff, sip, small_player, taps }
import ./game { Action }
import ./samples { sample_player }
import ./sheet { sheet_text }

test "whatever came before, a pin in place changes no mode's sheet, and nor does taking it off" {
  set_time_limit(300s)
  var rng = random.new(each(0..60))
  var workspace = game_without_long_presses(edit rng)
  var layouts = reopened(workspace)
  for _ in 0..8 {
    workspace.chosen_mode = rng.below(layouts.size)
    (shown, sheet) = (copy layouts[workspace.chosen_mode], sheet_text("Test", layouts, :one_second))
    if shown.pairings.is_empty() { continue }
    pairing = shown.pairings[rng.below(shown.pairings.size)]
    workspace.change_mode(mode => mode = with_pin(shown, pairing.job, pairing.input))
    layouts = reopened(workspace)
    expect sheet_text("Test", layouts, :one_second) == sheet

    var pins = copy shown.mode.pins
    pins[pairing.job] = pairing.input
    expect layouts[workspace.chosen_mode].mode.pins == pins
    if not shown.mode.pins.has(pairing.job) {
      var unpinned = copy workspace
      unpinned.change_mode(mode => mode.unpin(pairing.job))
      expect sheet_text("Test", reopened(unpinned), :one_second) == sheet
    }

    if rng.below(2) == 0 {
      disturb(edit workspace, edit rng)
      layouts = reopened(workspace)
    }
  }
}

const jump = fixtures.job(1)

fn jump_pinned_in_place() -> Mode {
  shown = propose(small_player(), mode_of(taps(["Jump"])))
  expect shown.pairing_of(jump)?.input == puff
  with_pin(shown, jump, puff)
}

test "a pin in place holds against a new habit" {
  var player = small_player()
  player.set_habit("Jump", lip)
  expect propose(player, jump_pinned_in_place()).pairing_of(jump)?.input == puff
}

test "a pin in place holds when busier actions want all the inputs" {
  var mode = jump_pinned_in_place()
  for name in ["A", "B", "C"] { _ = mode.add_action(Action { name, frequency: :constantly }) }
  layout = propose(Player { ..small_player(), layer_limit: 1 }, mode)
  expect layout.pairing_of(jump)?.input == puff and layout.unplaced().size == 1
}

test "an action that's pinned in place can still be moved" {
  moved = with_pin(propose(small_player(), jump_pinned_in_place()), jump, sip)
  expect propose(small_player(), moved).pairing_of(jump)?.input == sip
  expect moved.pinned_in_place.is_empty()
}

// Two rules pull apart here. The pins help the search to fit everything on two layers, which it had
// missed without them, but he made them on three.
test "a pin in place keeps the layers that it was made on, even if a lower limit then needs fewer" {
  mode = ordinary_mode(
    "Move, Inventory, Attack, Map, Jump, Dodge, Swap weapon, Heal, Reload, Aim, Sprint",
    [
      "Move + Heal",
      "Move + Reload",
      "Move + Jump",
      "Move + Inventory + Sprint",
      "Move + Sprint + Aim",
    ],
  )
  before = propose(sample_player(), mode)
  heal = before.pairings.first_where(it => mode.name_of(it.job) == "Heal") else panic("it fits")
  pinned = with_pin(before, heal.job, heal.input)
  after = propose(sample_player(), pinned)
  expect after.pairings == before.pairings and after.layer_count == 3
  expect propose(Player { ..sample_player(), layer_limit: 2 }, pinned).unplaced().is_empty()
}
