// The drill in progress: what the game would see, what to do next, and a pad for each input.
import icons { Icon }
import ../drills { Drill, Move }
import ../game { Job }
import ../player { Input, InputId }
import ../practice
import ../rehearsal { Refusal, layer_after }
import ../state
import ../wording { layer_name }
import ./chips { SourceIcon }
import ./portrait { Portrait }

live now = practice.session.rehearsal
live active = @now.active_jobs(state.layout)

pub view Stage(drill: Drill) {
  <section class="panel stage dark">
    <div class="scene">
      <Portrait in_use={@now.held.filter_map(id => state.player.inputs.get(id)?.source)}/>
      <GameView drill={drill}/>
    </div>
    <Coach/>
    <div class="pads">
      for id, input in state.player.inputs key id {
        <Pad id={id} input={input} key_name={practice.key_for(id)}/>
      }
    </div>
    <small>
      "Click a pad to press it, and again to let go. Or hold its number key, from a keyboard or your own adapter."
      if state.layout.uses_long_press() {
        " For a long press, click its pad, or hold its switch's key for {state.workspace.long_press_time.label}."
      }
    </small>
  </section>
}

view GameView(drill: Drill) {
  wanted = drill.pairings(state.layout).map(it => it.job)

  <div class="game-view">
    <ol class="bare layers" aria-label="Layers">
      for layer in 0..state.layout.layer_count {
        <li aria-current={layer == @now.layer}>{layer_name(layer)}</li>
      }
    </ol>
    <h2>{drill.title}</h2>
    <ul class="bare lamps" aria-label="What the game sees">
      for at, job in wanted + @active.filter(it => not wanted.has(it)) key at {
        <li class.lit={@active.has(job)} class.stray={not wanted.has(job)}>
          {state.mode.name_of(job)}
        </li>
      }
      if @now.is_paused or drill.goal == :pause {
        <li class.lit={@now.is_paused} class.stray={drill.goal != :pause}>"Paused"</li>
      }
    </ul>
  </div>
}

view Coach() {
  session = practice.session
  is_last = session.drill_index + 1 == practice.drills.size

  <div class="coach" class.done={session.is_done} class.refused={session.refused is not none}>
    <p role="status">
      if session.refused is some((input, why)) {
        {refusal_text(input, why)}
      } else if practice.hint is some(move) {
        {hint_text(move)}
      } else if session.passed.size == practice.drills.size {
        "That's every drill in this mode."
      } else {
        "That's it."
      }
    </p>
    <button on.click={practice.begin(if is_last { 0 } else { session.drill_index + 1 })}>
      if is_last { "First drill" } else { "Next drill" }
      <Icon name={icons.arrow_right}/>
    </button>
  </div>
}

fn refusal_text(input: InputId, why: Refusal) -> Text {
  name = state.player.input_name(input)
  match why {
    :has_no_job => "{name} does nothing on this layer."
    :is_paused => "The game is paused. Press Pause again to go on."
    :clashes_with(other) =>
      "You can't combine {name} with {state.player.input_name(other)}. Let go of that first."
  }
}

fn hint_text(move: Move) -> Text {
  match move {
    :release(input) => "Let go of {state.player.input_name(input)}."
    :press(input) => {
      job = state.layout.job_at(@now.layer, input) else panic("a hint's input works on this layer")
      "Use {state.player.input_name(input)} {purpose(job)}."
    }
  }
}

fn purpose(job: Job) -> Text {
  match job {
    :pause => if @now.is_paused { "to go on playing" } else { "to pause" }
    :next_layer => "to go to {layer_name(layer_after(state.layout, @now.layer))}"
    :action(_) if state.layout.is_toggle(job) => "to turn {state.mode.name_of(job)} on"
    :action(_) => "for {state.mode.name_of(job)}"
  }
}

view Pad(id: InputId, input: Input, key_name: Text?) {
  found = state.layout.job_at(@now.layer, id)
  is_on = found is some(job) and (@active.has(job) or (job == :pause and @now.is_paused))
  job_name: Text = if found is some(job) { state.mode.name_of(job) } else { "Nothing" }

  <button
    class="pad from-{input.source.name}"
    class.idle={found is none}
    class.long={input.is_long_press()}
    class.timing={input.long_press_of is some(switch) and practice.session.timers.has(switch)}
    class.hinted={practice.hint == :press(id) or practice.hint == :release(id)}
    aria-label={input.name}
    aria-description={job_name}
    aria-pressed={is_on}
    on.click={practice.click(id)}
  >
    <span><SourceIcon source={input.source}/>" {input.name}"</span>
    <strong>
      {job_name} if found is some(job) and state.layout.is_toggle(job) { " (toggle)" }
    </strong>
    if key_name is some(name) {
      <kbd class="wide-only">
        if input.is_long_press() { "hold " } {name}
      </kbd>
    }
  </button>
}
