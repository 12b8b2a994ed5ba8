import random
import ./fixtures {
  head, job, lip, mode_of, puff, random_ordinary_mode, sip, small_player, stick, taps,
}
import ./pinning { with_pin }
import ./samples { sample_player }

test "only an unsuitable input or another pin stands in a pin's way" {
  player = small_player()
  var mode = mode_of(taps(["Aim", "Fire", "Map"]), together: [[1, 2]])
  mode.pins[job(1)] = sip
  mode.pins[:pause] = lip
  expect pin_obstacle(player, mode, job(2), stick) == "Needs a switch"
  expect pin_obstacle(player, mode, job(2), sip) == "Aim is pinned here"
  expect pin_obstacle(player, mode, job(2), puff) == "Doesn't combine with Sip, where Aim is pinned"
  expect pin_obstacle(player, mode, job(2), head) is none
  expect pin_obstacle(player, mode, job(3), sip) is none
  expect pin_obstacle(player, mode, job(3), lip) == "Pause is pinned here"
}

test "a pin is offered just when it can be kept along with all the others" {
  set_time_limit(300s)
  var rng = random.new(each(0..100))
  player = Player { ..sample_player(), layer_limit: 1 + rng.below(3) }
  var shown = propose(player, random_ordinary_mode(edit rng))
  jobs = shown.mode.jobs() + [Job.pause]
  for _ in 0..12 {
    (chosen, input) = (jobs[rng.below(jobs.size)], InputId(1 + rng.below(8)))
    after = propose(player, with_pin(shown, chosen, input))
    keeps_all = after.pairing_of(chosen)?.input == input
      and not after.unplaced().any(it => after.mode.pins.has(it))
    expect (pin_obstacle(player, shown.mode, chosen, input) is none) == keeps_all
    if keeps_all { shown = after }
  }
}
