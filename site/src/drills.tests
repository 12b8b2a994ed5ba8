import ./planner { propose, propose_all }
import ./samples { sample_games, sample_player }

type SampleInput = Int where 1 <= it <= 8

fn sample_layouts() -> List<Layout> {
  sample_games().flat_map(game => propose_all(sample_player(), game))
}

test "the drills are the combinations, the unfamiliar actions and the ways out" {
  expect drills_for(sample_layouts()[0]).map(it => it.title) == [
    "Move + Lock on + Attack",
    "Move + Jump",
    "Move + Sprint",
    "Move + Sneak",
    "Heal",
    "Map",
    "Pause from Layer 2",
    "Get back from Layer 2",
  ]
}

test "a combination with an unplaced action has no drill" {
  layout = propose(sample_player(), sample_games()[1].modes[0])
  expect drills_for(layout).map(it => it.title)
    == ["Steer + Brake", "Steer + Accelerate + Drift", "Pause"]
}

fn follow_hints(layout: Layout, drill: Drill, take start: Rehearsal) -> Rehearsal {
  var rehearsal = start
  for _ in 0..10 {
    move = drill.next_move(layout, rehearsal) else break
    rehearsal = match move {
      :press(input) => rehearsal.after_press(layout, input)
      :release(input) => rehearsal.after_release(input)
    }
  }

  rehearsal
}

test "after any fumbling, the hints still lead to the goal" (fumbles: List<SampleInput>) {
  set_time_limit(120s)
  for layout in sample_layouts() {
    for drill in drills_for(layout) {
      var rehearsal = drill.start()
      for number in fumbles { rehearsal = rehearsal.after_press(layout, InputId(number)) }

      expect drill.is_met(layout, follow_hints(layout, drill, rehearsal))
    }
  }
}

test "the hints turn a toggle on before anything has to be held" {
  layout = sample_layouts()[0]
  move_and_sprint = drills_for(layout)[2]
  expect move_and_sprint.next_move(layout, Rehearsal {}) is some(:press(input))
    and layout.player.input_name(input) == "Hard puff"
}
