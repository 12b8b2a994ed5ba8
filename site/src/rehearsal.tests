import ./fixtures { head, job, lip, mode_of, puff, sip, small_player, stick, taps }
import ./game { Action }
import ./layout { Pairing }

// Move is on the stick, Run is a toggle on the puff, and the sip is Jump and then Map.
fn example() -> Layout {
  mode = mode_of(
    [Action { name: "Move", gesture: :steer }, Action { name: "Run", gesture: :hold }]
      + taps(["Jump", "Map"])
  )
  var layout = Layout.layered(small_player(), mode, 3, lip, head) else panic("both are switches")
  for (number, input, layer) in [(1, stick, 0), (2, puff, 0), (3, sip, 0), (4, sip, 1)] {
    _ = layout.add(Pairing { job: job(number), input, layers: [layer] })
  }

  layout
}

fn after(presses: [InputId]) -> Rehearsal {
  var rehearsal = Rehearsal {}
  for input in presses { rehearsal = rehearsal.after_press(example(), input) }

  rehearsal
}

test "a toggle stays on until it's pressed again, and anything else until it's let go" {
  expect after([puff, stick, sip]).active_jobs(example()) == [job(2), job(1), job(3)]
  expect after([puff, stick]).after_release(puff).after_release(stick).active_jobs(example())
    == [job(2)]
  expect after([puff, puff]) == Rehearsal {}
}

test "an input that doesn't combine with a held one is refused" {
  expect after([sip]).refusal(example(), puff) == :clashes_with(sip)
  expect after([sip, puff]) == after([sip])
}

test "Next layer lets go of everything, and comes round to the main layer" {
  expect after([stick, head, sip]).active_jobs(example()) == [job(4)]
  expect after([head, head]).refusal(example(), sip) == :has_no_job
  expect after([sip, head, head, head]) == Rehearsal {}
}

test "Pause works whatever is held, and stops the actions until it's pressed again" {
  expect after([puff, sip, lip]).active_jobs(example()).is_empty()
  expect after([lip]).refusal(example(), sip) == :is_paused
  expect after([puff, sip, lip, lip]).active_jobs(example()) == [job(2)]
}

test "a toggle stays on through a change of layer, whatever its input does there" {
  expect after([puff, head]).active_jobs(example()) == [job(2)]
}
