import ../state

pub view GameBar() {
  <div class="row game-bar">
    <select
      aria-label="Game"
      value={state.workspace.game_index()}
      on.change={state.open_game(value)}
    >
      for index, game in state.workspace.games key index {
        <option value={index}>{game.name}</option>
      }
    </select>
    <div class="segmented" role="group" aria-label="Mode">
      for index, mode in state.game.modes key index {
        <button
          aria-pressed={index == state.workspace.mode_index()}
          on.click={state.open_mode(index)}
        >
          {mode.name}
          unplaced = state.layouts.get(index)?.unplaced().size else 0
          if unplaced > 0 { " " <span class="badge warning">"{unplaced} unplaced"</span> }
        </button>
      }
    </div>
  </div>
}
