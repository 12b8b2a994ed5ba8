// Which of two layouts is better. Every step goes by this.
part of planner

// Lower is better, and each field outweighs those after it. So a layer has to find room for more
// pins, or else more steering, or else more actions.
data Rank {
  pins_left_out: Int,
  steering_left_out: Int,
  left_out: Int,
  layer_count: Int,
  // The importance of all that's left out.
  loss: Int,
}

Rank is Ordered

fn rank(layout: Layout) -> Rank {
  jobs = layout.unplaced()
  Rank {
    pins_left_out: jobs.count(job => layout.mode.pins.has(job)),
    steering_left_out: jobs.count(job => is_main_steering(layout.mode, job)),
    left_out: jobs.size,
    layer_count: layout.layer_count,
    loss: loss_of(layout),
  }
}

// Whether `a` places less than `b`, or as much on more layers.
pub fn is_worse(a: Layout, b: Layout) -> Bool {
  claim if result { is_no_worse(b, a) } else { is_no_worse(a, b) }

  rank(a) > rank(b)
}

fn loss_of(layout: Layout) -> Int {
  layout.unplaced().sum(job => importance_of(layout.mode, job))
}

// The claims say what's better in these terms, and not by `rank`, so that a slip there can't hide.
spec fn left_out(layout: Layout) -> Int { layout.unplaced().size }

spec fn pins_left_out(layout: Layout) -> Int {
  layout.unplaced().count(job => layout.mode.pins.has(job))
}

spec fn steering_left_out(layout: Layout) -> Int {
  layout.unplaced().count(job => is_main_steering(layout.mode, job))
}

spec fn is_no_worse(a: Layout, b: Layout) -> Bool {
  (pins_left_out(a), steering_left_out(a), left_out(a), a.layer_count)
    <= (pins_left_out(b), steering_left_out(b), left_out(b), b.layer_count)
}
