part of pinning

proof fn hides_the_new_pin(shown: Layout, job: Job, input: InputId) {
  require shown.pairing_of(job)?.input == input
  claim if with_pin(shown, job, input) returns pinned {
    identical(pinned.without_pins_in_place(), shown.mode.without_pins_in_place())
  }

  maps_go_by_entries()
  if shown.mode.pins.get(job) != input and with_pin(shown, job, input) returns pinned {
    spec earlier = shown.mode.pins.entry_list()
    spec added = [MapEntry { key: job, value: input }]
    spec hidden = pinned.pinned_in_place
    prove identical(pinned.pins.entry_list(), earlier + added)
    filter_same(
      earlier,
      it => not hidden.has(it.key),
      it => not shown.mode.pinned_in_place.has(it.key),
    )
    spec told = pinned.without_pins_in_place().pins.entry_list()
    prove identical(told, pinned.pins.entry_list().filter(it => not hidden.has(it.key)))
  }
}
