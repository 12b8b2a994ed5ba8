import icons { Icon }
import widgets/toasts
import ./state
import ./views/game_bar { GameBar }
import ./views/pairings { PairingsScreen }

view Page() {
  <header class="masthead">
    <span class="logo"><Icon name={icons.cable}/></span>
    <hgroup>
      <h1>"Game Controls Against Mine"</h1>
      <p class="wide-only">
        "Games expect two hands. Pair their actions with the inputs you have."
      </p>
    </hgroup>
    <button aria-label="Undo" disabled={not state.can_undo} on.click={state.undo_change()}>
      <Icon name={icons.undo_2}/><span class="wide-only">"Undo"</span>
    </button>
    <button aria-label="Redo" disabled={not state.can_redo} on.click={state.redo_change()}>
      <Icon name={icons.redo_2}/><span class="wide-only">"Redo"</span>
    </button>
  </header>
  <main class="stack" key={state.outside_changes}>
    <GameBar/>
    <PairingsScreen/>
  </main>
  <toasts.ToastList/>
}
