// The screen on which the player tries a layout before setting it up.
import icons { Icon }
import widgets/toasts
import ../drills { Drill }
import ../player { InputId }
import ../practice
import ../state
import ./inputs { change_inputs }
import ./stage { Stage }

pub view RehearseScreen() {
  if practice.drill is some(drill) {
    <div class="with-aside">
      <Stage drill={drill}/>
      <aside class="stack"><DrillList/><TooHard drill={drill}/></aside>
    </div>
  } else {
    <p class="panel">
      "There's nothing to rehearse until Pause has an input. Pairings says what it needs."
    </p>
  }
}

view DrillList() {
  <section class="panel">
    <header>
      <h2>"Drills"</h2>
      <span class="muted">"{practice.session.passed.size} of {practice.drills.size} done"</span>
    </header>
    <ul class="bare drills">
      for at, drill in practice.drills key at {
        has_passed = practice.session.passed.has(at)
        <li>
          <button
            class="ghost"
            class.passed={has_passed}
            aria-description={if has_passed { "Done" }}
            aria-current={at == practice.session.drill_index}
            on.click={practice.begin(at)}
          >
            <Icon name={if has_passed { icons.circle_check } else { icons.circle }}/>
            {drill.title}
          </button>
        </li>
      }
    </ul>
  </section>
}

// A rehearsal is where he finds out that a pair or a long press that he ticked doesn't really work.
view TooHard(drill: Drill) {
  fn separate(a: InputId, b: InputId) {
    state.change_player(it => it.set_combinable(a, b, false))
    games = if state.workspace.games.any(it => it.is_locked()) { "unlocked game" } else { "game" }
    toasts.show("Every {games} has been paired again, without that pair.", duration: 10s)
  }

  pairs = drill.input_pairs(state.layout)
  long_pressed = drill.long_pressed(state.layout)

  if pairs.is_empty() and long_pressed.is_empty() { return }
  <section class="panel too-hard">
    <h2>"Too hard?"</h2>
    for at, (a, b) in pairs key at {
      <button on.click={separate(a, b)}>
        "I can't do {state.player.input_name(a)} with {state.player.input_name(b)}"
      </button>
    }
    for at, switch in long_pressed key at {
      <button on.click={change_inputs(it => it.untick_long_press(switch))}>
        "I can't long-press {state.player.input_name(switch)}"
      </button>
    }
  </section>
}
