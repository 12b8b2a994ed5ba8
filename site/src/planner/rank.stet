// Which of two layouts is better. Every step goes by this.
part of planner

// Whether `a` places less than `b`, or as much on more layers.
pub fn is_worse(a: Layout, b: Layout) -> Bool {
  claim if result { is_no_worse(b, a) } else { is_no_worse(a, b) }

  rank(a) > rank(b)
}

// Lower is better, so a layer has to find room for more pins, or else more steering or actions.
fn rank(layout: Layout) -> (Int, Int, Int, Int, Int) {
  jobs = layout.unplaced()
  pins = jobs.count(job => layout.mode.pins.has(job))
  steering = jobs.count(job => is_main_steering(layout.mode, job))
  (pins, steering, jobs.size, layout.layer_count, loss_of(layout))
}

pub fn loss_of(layout: Layout) -> Int {
  layout.unplaced().sum(job => importance_of(layout.mode, job))
}

spec fn left_out(layout: Layout) -> Int { layout.unplaced().size }

spec fn pins_left_out(layout: Layout) -> Int {
  layout.unplaced().count(job => layout.mode.pins.has(job))
}

spec fn steering_left_out(layout: Layout) -> Int {
  layout.unplaced().count(job => is_main_steering(layout.mode, job))
}

spec fn is_no_worse(a: Layout, b: Layout) -> Bool {
  (pins_left_out(a), steering_left_out(a), left_out(a), a.layer_count)
    <= (pins_left_out(b), steering_left_out(b), left_out(b), b.layer_count)
}
