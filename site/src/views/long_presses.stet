// What the screens say of long presses.
import ../player { LongPressTime }
import ../reasons { long_presses_to_suggest }
import ../state
import ../wording { listed }
import ./editing { OneOf }

pub view LongPressTimes() {
  <section class="panel">
    <hgroup>
      <h2>"Long presses"</h2>
      <p>"A switch that you can hold can take a second action. Edit it to turn that on."</p>
    </hgroup>
    <OneOf
      legend="A long press takes"
      options={LongPressTime.all}
      chosen={state.workspace.long_press_time}
      on.choose={state.change(it => it.long_press_time = value)}
    >
      view label(time) { {time.label} }
    </OneOf>
  </section>
}

pub view LongPressTip() {
  names = long_presses_to_suggest(state.layout).map(id => state.player.input_name(id))

  if names.is_empty() { return }
  <p class="tip">
    "A long press may make room. In My inputs, edit {listed(names, word: "or")}, and tick “I can long-press it”."
  </p>
}
