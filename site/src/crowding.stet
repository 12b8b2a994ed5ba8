// What has to be left out of a mode because the switches are too few, however well it's planned.
import ./game { Job, Mode }
import ./layout { Layout }
import ./needs { importance_of }
import ./player { InputId, Player }

part proofs/crowding

// The importance of each action in the least that any layout leaves out.
pub fn crowded_out(player: Player, mode: Mode) -> List<Int> {
  claim result.size == max(0, pressed_jobs(mode).size - room_for(player))

  importances = pressed_jobs(mode).map(job => importance_of(mode, job)).sorted()
  importances[..max(0, importances.size - room_for(player))]
}

fn pressed_jobs(mode: Mode) -> List<Job> {
  mode.jobs().filter(job => mode.action(job)?.gesture != :steer)
}

// Pause has a switch to itself, and if there are several layers, so does Next layer.
fn room_for(player: Player) -> Int {
  switches = player.switches().size
  max(0, max(switches - 1, (switches - 2) * player.layer_limit))
}

// No layout within the limit of `player` leaves out fewer actions than that.
pub proof fn is_always_crowded_out(player: Player, layout: Layout) {
  require identical(layout.player.inputs, player.inputs)
  require layout.layer_count <= player.layer_limit

  claim if crowded_out(player, layout.mode) returns surplus and layout.unplaced() returns unplaced {
    unplaced.size >= surplus.size
  }

  spec jobs = pressed_jobs(layout.mode)
  fit_in_the_room(player, layout, jobs)
  rest_are_unplaced(layout, jobs)
}
