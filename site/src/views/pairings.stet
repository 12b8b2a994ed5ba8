// The screen that shows the proposal for the open mode.
import icons { Icon }
import ../figures { summary_of }
import ../game { Combination }
import ../reasons { why_unplaced }
import ../state
import ../wording { layer_name }
import ./board { Board }
import ./chips { InputChip }
import ./habits { AdoptButton }
import ./long_presses { LongPressTip }

pub view PairingsScreen() {
  <Unplaced/>
  <div class="with-aside">
    <Board key={(state.workspace.game_index(), state.workspace.mode_index())}/>
    <aside class="stack">
      <Figures/>
      <section class="panel">
        <h2>"Needed together"</h2>
        if state.mode.combinations.is_empty() {
          <p class="muted">"This mode has no combinations."</p>
        }
        <ul class="bare stack together">
          for at, combination in state.mode.combinations key at {
            <Together combination={combination}/>
          }
        </ul>
      </section>
    </aside>
  </div>
}

view Unplaced() {
  jobs = state.layout.unplaced()

  if jobs.is_empty() { return }
  <section class="panel unplaced">
    <h2>
      <Icon name={icons.unplug}/>" {jobs.size.with_noun("action is", "actions are")} unplaced"
    </h2>
    <ul class="bare">
      for at, job in jobs key at {
        <li><strong>"{state.mode.name_of(job)}. "</strong>{why_unplaced(state.layout, job)}</li>
      }
    </ul>
    <LongPressTip/>
  </section>
}

view Figures() {
  summary = summary_of(state.layout)

  <section class="panel" aria-label="Summary">
    <dl class="figures">
      <div><dt>"Actions placed"</dt><dd>"{summary.placed} of {summary.required}"</dd></div>
      <div><dt>"Habits kept"</dt><dd>"{summary.habits_kept} of {summary.habits}"</dd></div>
      <div><dt>"Layers"</dt><dd>"{state.layout.layer_count}"</dd></div>
      <div><dt>"Toggles"</dt><dd>"{summary.toggles}"</dd></div>
    </dl>
    <AdoptButton/>
    if summary.placed == summary.required { <LongPressTip/> }
  </section>
}

view Together(combination: Combination) {
  <li>
    <div class="title">
      <strong>{state.mode.title_of(combination)}</strong>
      match state.layout.layer_for(combination) {
        some(layer) => <span class="badge success">
          <Icon name={icons.check}/>{layer_name(layer)}
        </span>
        none => <span class="badge warning">"Incomplete"</span>
      }
    </div>
    <div class="chips">
      for at, job in combination.jobs() key at {
        if state.layout.pairing_of(job) is some(pairing) { <InputChip id={pairing.input}/> }
      }
    </div>
  </li>
}
