// How an input is shown, wherever it's mentioned.
import icons { Icon }
import ../player { InputId, Source }
import ../state

pub view SourceIcon(source: Source) {
  match source {
    :joystick => <Icon name={icons.joystick}/>
    :sip => <Icon name={icons.chevrons_left}/>
    :puff => <Icon name={icons.wind}/>
    :head => <Icon name={icons.circle_user_round}/>
    :other => <Icon name={icons.circle_dot}/>
  }
}

pub view InputChip(id: InputId) {
  input = state.player.inputs.get(id) else return

  <span class="input-chip from-{input.source.name}">
    <SourceIcon source={input.source}/>{input.name}
  </span>
}
