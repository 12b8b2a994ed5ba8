import random
import ./fixtures {
  head, job, long, mode_of, ordinary_mode, puff, random_ordinary_mode, small_player, taps,
  three_switch_player,
}
import ./pinning { with_pin }
import ./planner { propose }
import ./player { InputId }
import ./samples { sample_player }

test "a pin's side effects are told" {
  var mode = mode_of(taps(["Aim", "Fire"]), together: [[1, 2]])
  before = propose(small_player(), mode)
  mode.pins[job(1)] = head
  expect side_effects(before, propose(small_player(), mode), except: job(1))
    == ["Fire moved to Sip."]
  mode.pins[job(1)] = puff
  expect side_effects(before, propose(small_player(), mode), except: job(1))
    == ["Pause moved to Sip.", "Fire is now unplaced."]
}

// How he performs a job: so many presses of Next layer, and then an input.
fn way_to(layout: Layout, wanted: Job) -> (Int, InputId)? {
  for layer in 0..layout.layer_count {
    for input, _ in layout.player.inputs {
      if layout.job_at(layer, input) == wanted { return (layer, input) }
    }
  }

  none
}

test "the side effects name just the other actions that he can't perform as he did" {
  set_time_limit(120s)
  var rng = random.new(each(0..60))
  mode = random_ordinary_mode(edit rng)
  before = propose(sample_player(), mode)
  moved = job(2 + rng.below(mode.actions.size - 1))
  after = propose(sample_player(), with_pin(before, moved, InputId(2 + rng.below(7))))
  sentences = side_effects(before, after, except: moved)
  for other in mode.jobs().filter(it => it != moved) {
    is_told = sentences.any(it => it.starts_with("{mode.name_of(other)} "))
    expect is_told == (way_to(before, other) is some(way) and way_to(after, other) != way)
  }
}

test "a pin that makes a toggle of a hold says so" {
  player = three_switch_player()
  var mode = ordinary_mode("Sprint", [])
  mode.pins[job(1)] = head
  before = propose(player, mode)
  after = propose(player, with_pin(before, :pause, long(player, head)))
  expect side_effects(before, after, except: Job.pause) == ["Sprint is now a toggle."]
  expect side_effects(after, before, except: Job.pause) == ["Sprint is now held."]
}
