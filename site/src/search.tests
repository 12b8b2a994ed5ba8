// The search may miss the best answer, so these compare it with trying every one.
import random
import ./fit { may_use }
import ./fixtures { mode_of }
import ./game { Action, Frequency, Gesture, Job }
import ./needs { need_of }
import ./planner { propose, propose_all }
import ./player { Effort, Input }
import ./samples { sample_games, sample_player }

fn random_player(edit rng: random.Rng, input_count: Int) -> Player {
  var player = Player {}
  for number in 1..=input_count {
    id = player.add_input(Input {
      name: "Input {number}",
      source: if number == 1 { :joystick } else { :sip },
      effort: Effort.all[rng.below(3)],
      can_hold: rng.below(2) == 0,
    })

    for other in 1..number { player.set_combinable(id, InputId(other), rng.below(2) == 0) }
    player.set_habit(if rng.below(5) == 0 { "Pause" } else { "Action {rng.below(6)}" }, id)
  }

  player
}

// Every action is needed equally often, so the best answer is the one that places the most.
fn random_mode(edit rng: random.Rng, action_count: Size) -> Mode {
  actions = List.filled_by(action_count, at => Action {
    name: "Action {at}",
    gesture: if at == 0 { :steer } else { Gesture.all[rng.below(2)] },
    may_toggle: rng.below(3) > 0,
    is_on_every_layer: rng.below(12) == 0,
  })

  var numbers = List.filled_by(action_count, at => Int(at) + 1), together = List<List<Int>>()
  for _ in 0..rng.below(action_count) {
    rng.shuffle(edit numbers)
    together.push(numbers[..2 + rng.below(2)])
  }

  mode_of(actions, together: together)
}

// The most of `jobs` that fit on one layer beside those in `placed`. Pause comes first, and has to.
fn most_placed(player: Player, mode: Mode, jobs: [Job], placed: [(Job, InputId)]) -> Int {
  job = jobs.first() else return placed.size
  var most = if job == :pause { 0 } else { most_placed(player, mode, jobs[1..], placed) }
  for input, _ in player.inputs {
    fits = may_use(player, mode, job, input) and placed.all(((other, taken)) => {
      taken != input and (not mode.needs_together(job, other) or player.can_combine(input, taken))
    })

    if fits {
      most = max(most, most_placed(player, mode, jobs[1..], placed + [(job, input)]))
    }
  }

  most
}

test "on one layer, as many actions are placed as could be" {
  var rng = random.new(each(0..150))
  player = Player { ..random_player(edit rng, 7), layer_limit: 1 }
  mode = random_mode(edit rng, 6)
  jobs = [Job.pause] + mode.jobs()
  expect propose(player, mode).pairings.size == most_placed(player, mode, jobs, [])
}

test "with layers, the layout takes all that the search placed, within his limit" {
  var rng = random.new(each(0..60))
  player = Player { ..random_player(edit rng, 4 + rng.below(4)), layer_limit: 2 + rng.below(3) }
  mode = random_mode(edit rng, 4 + rng.below(8))
  needs = ([Job.pause, Job.next_layer] + mode.jobs()).map(job => need_of(player, mode, [], job))
  layout = propose(player, mode)
  expect 1 <= layout.layer_count <= player.layer_limit
  expect layout.unplaced().size
    <= search(player, mode, needs, player.layer_limit).inputs.count(it => it is none)
  for pairing in layout.pairings {
    if mode.action(pairing.job)?.is_on_every_layer == true {
      expect pairing.layers.size == layout.layer_count
    }
  }
}

test "pinning a sample's action where it is changes nothing else" {
  player = sample_player()
  for game in sample_games() {
    for at, layout in propose_all(player, game) {
      for pairing in layout.pairings {
        var pinned = copy game
        pinned.modes[at].pins[pairing.job] = pairing.input
        expect propose_all(player, pinned)[at].pairings == layout.pairings
      }
    }
  }
}
