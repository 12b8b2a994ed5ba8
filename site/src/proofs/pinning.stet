part of pinning

proof fn hides_the_new_pin(shown: Layout, job: Job, input: InputId) {
  require shown.pairing_of(job)?.input == input
  claim if with_pin(shown, job, input) returns pinned {
    identical(pinned.without_pins_in_place(), shown.mode.without_pins_in_place())
  }

  maps_go_by_entries()
  if shown.mode.pins.get(job) != input and with_pin(shown, job, input) returns pinned {
    spec earlier = shown.mode.pins.entry_list()
    spec added = [MapEntry { key: job, value: input }]
    spec hidden = pinned.pinned_in_place
    prove identical(pinned.pins.entry_list(), earlier + added)
    filter_same(
      earlier,
      it => not hidden.has(it.key),
      it => not shown.mode.pinned_in_place.has(it.key),
    )
    spec told = pinned.without_pins_in_place().pins.entry_list()
    prove identical(told, pinned.pins.entry_list().filter(it => not hidden.has(it.key)))
  }
}

// The first `count` modes stay as they were, so the next one is told the same of them.
proof fn modes_stay(
  player: Player,
  modes: [Mode],
  pinned: [Mode],
  before: [Proposal],
  after: [Proposal],
  at: Int,
  job: Job,
  input: InputId,
  count: Int,
) {
  require modes.size == pinned.size == before.size == after.size
  require 0 <= at < modes.size and 0 <= count <= modes.size
  require every index, mode in modes { is_proposed(before, index, player, mode) }
  require every index, mode in pinned { is_proposed(after, index, player, mode) }
  require before[at].layout.pairing_of(job)?.input == input
  require with_pin(before[at].layout, job, input) returns _
  require identical(pinned, modes.with_item_at(at, with_pin(before[at].layout, job, input)))
  claim every index in 0..count { tells_the_same(after[index], before[index]) }
  claim count <= at or after[at].layout.mode.pins.get(job) == input

  if count > 0 {
    spec last = count - 1
    modes_stay(player, modes, pinned, before, after, at, job, input, last)
    prove is_proposed(before, last, player, modes[last])
    same_earlier_modes(after[..last], before[..last])
    if last == at {
      pin_in_place_moves_nothing(player, modes[at], earlier_modes(before[..at]), job, input)
      tells_later_modes_the_same(player, modes[at], pinned[at], earlier_modes(before[..at]))
      prove is_proposed(after, at, player, pinned[at])
      prove after[at].layout.mode.pins.get(job) == input
    }
  }
}

spec fn tells_the_same(a: Proposal, b: Proposal) -> Bool {
  plays_the_same(a.layout, b.layout) and identical(a.unticked, b.unticked)
}

proof fn same_earlier_modes(a: [Proposal], b: [Proposal]) {
  require a.size == b.size and every index, it in a { tells_the_same(it, b[index]) }
  claim if earlier_modes(a) returns first and earlier_modes(b) returns second {
    identical(first, second)
  }

  if earlier_modes(a) returns _ and earlier_modes(b) returns _ {
    flat_map_same(a, it => named_pairings(it.layout), b, it => named_pairings(it.layout))
    flat_map_same(a, it => it.unticked, b, it => it.unticked)
  }
}
