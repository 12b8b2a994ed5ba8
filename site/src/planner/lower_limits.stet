// A search will spend a layer to save a little effort. So what each of steps 2 to 4 finds under his
// limit has to beat what it finds under the lower ones. Each step says which of two layouts wins.
part of planner

// The layout that `found` has to beat. It's what `step` gives with a layer less, and so has itself
// met the limits below that. It's none if there's no lower limit, or if `found` is sure to win.
fn lower_rival(player: Player, mode: Mode, found: Layout?, step: fn(Player) -> Layout?) -> Layout? {
  stricter = try with_a_layer_less(player)
  if found is some(layout) and is_sure_to_win(layout, crowded_out(stricter, mode)) { return none }
  step(stricter).map(it => it.under_limit(player.layer_limit))
}

fn with_a_layer_less(player: Player) -> Player? {
  Player { ..player, layer_limit: try LayerLimit.of(player.layer_limit - 1) }
}

// Whether this beats any layout that leaves out as much as `surplus`.
fn is_sure_to_win(layout: Layout, surplus: [Int]) -> Bool {
  claim if result { leaves_out_less(layout, surplus) }

  own = rank(layout)
  own.pins_left_out == 0
    and own.steering_left_out == 0
    and own.left_out < surplus.size
    and own.loss <= surplus.sum()
}

spec fn leaves_out_less(layout: Layout, surplus: [Int]) -> Bool {
  pins_left_out(layout) == 0 and steering_left_out(layout) == 0 and left_out(layout) < surplus.size
}
