import ./fixtures { head, sip, stick }

fn group(jobs: [Int], cost: Int = 1) -> Group { Group { jobs, cost } }

test "jobs that share an input go on later and later layers, which costs more" {
  layering = spread([group([0], cost: 100), group([1], cost: 10), group([2])], [sip, sip, sip])
  expect layering == Layering { layers: [[0], [1], [2]], cost: 12 }
}

test "a job in two combinations is on the layer of each" {
  layering = spread([group([0, 1]), group([0, 2])], [head, sip, sip])
  expect layering.layers == [[0, 1], [0, 2]]
}

test "the main layer's jobs carry over to wherever their input is free" {
  inputs: List<InputId?> = [stick, sip, sip]
  layering = spread([group([0]), group([1]), group([2])], inputs)
  expect layering.layers_of(0, inputs) == [0, 1]
  expect layering.layers_of(1, inputs) == [0]
  expect layering.layers_of(2, inputs) == [1]
}

test "a job that's left out, or not yet decided, takes no room" {
  expect spread([group([0, 1, 2])], [none, sip]).layers == [[1]]
}

test "a hold and its switch's long press go on different layers, and neither carries over" {
  (inputs, apart) = ([some(sip), head, stick], [Overlap { held: 0, long: 1 }])
  (first, second) = each((0, 1), (1, 0))
  layering = spread([group([first]), group([second]), group([2])], inputs, apart: apart)
  expect layering.layers_of(first, inputs, apart: apart) == [0]
  expect layering.layers_of(second, inputs, apart: apart) == [1]
  expect layering.layers_of(2, inputs, apart: apart) == [0, 1]
}
