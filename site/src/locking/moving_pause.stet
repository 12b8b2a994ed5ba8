// Finds Pause an input in a lock that has given way, since he has Pause whenever he has a switch.
part of locking

// Chooses the input for `playable_part`. Pause keeps its own if that costs nothing.
fn with_pause_at_least_cost(player: Player, mode: Mode, lock: Lock) -> Layout {
  claim identical(result.player, player) and identical(result.mode, mode)

  own = input_in(lock, :pause)
  if own is some(input)
      and jobs_against_pause(player, mode, lock, input).is_empty()
      and playable_part(player, mode, lock, input) is some(rest) {
    return rest
  }

  // Otherwise it takes the one that costs least. In a tie it stays where it is, or else keeps out
  // of the way of what he may yet put back.
  possible = with_room_for_pause(player, mode, lock)
  choices = player.inputs.keys().filter_map(input => playable_part(player, mode, lock, input))
  choices.min_by(it => {
    input = it.pairing_of(:pause)?.input else panic("it was made with Pause")
    is_in_the_way = not jobs_against_pause(player, mode, lock, input).is_empty()
    (cost_of_pause(it, possible), input != own, is_in_the_way)
  }) else Layout.bare(player, mode)
}

// Saves the input that Pause has taken, and what that cost, so that nothing he adds moves it again.
// A job that he can't do just now hasn't been lost to Pause, and stays.
fn with_new_pause_saved(take lock: Lock, shown: Layout) -> Lock {
  pause = shown.pairing_of(:pause) else return lock
  possible = with_room_for_pause(shown.player, shown.mode, lock)
  for job in jobs_against_pause(shown.player, shown.mode, lock, pause.input) {
    if shown.is_toggle(job) {
      lock.toggles.push(job)
    } else if possible.pairing_of(job) is not none {
      lock.pairings.retain(it => it.job != job)
    }
  }

  lock.pairings.insert(0, pause)
  lock
}

// The jobs that a lock would lose with Pause on this input, or that he could then no longer hold.
fn jobs_against_pause(player: Player, mode: Mode, lock: Lock, input: InputId) -> List<Job> {
  against = lock.pairings.filter(it => {
    is_held = mode.action(it.job)?.gesture == :hold and not lock.toggles.has(it.job)
    it.job != :pause and (it.input == input or (is_held and it.input == player.switch_of(input)))
  })

  against.map(it => it.job)
}

// What he could do of a lock if he had one more switch, just for Pause.
fn with_room_for_pause(player: Player, mode: Mode, lock: Lock) -> Layout {
  var roomy = player
  spare = roomy.add_input(Input { name: "Spare", source: :other })
  playable_part(roomy, mode, lock, spare) else Layout.bare(player, mode)
}

// Actions count first, then layers, and then the holds that become toggles.
fn cost_of_pause(layout: Layout, possible: Layout) -> (Int, Int, Int) {
  lost = layout.unplaced().filter(job => possible.pairing_of(job) is not none)
  (
    lost.sum(job => importance_of(layout.mode, job)),
    possible.layer_count - layout.layer_count,
    layout.toggles().count(job => not possible.is_toggle(job)),
  )
}
