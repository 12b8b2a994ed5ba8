// Small phrases that several screens share.
import ./fit { is_too_late, sets_off }
import ./game { Action, Job, Mode }
import ./layout { Layout, Pairing, main_layer }
import ./player { Input, InputId, Player }

pub fn listed(names: [Text], word: Str = "and") -> Text {
  last = names.last() else return ""
  if names.size == 1 { last } else { "{names[..names.size - 1].join(", ")} {word} {last}" }
}

expect listed(["a"]) == "a" and listed(["a", "b", "c"]) == "a, b and c"

pub fn layer_name(layer: Int) -> Text {
  if layer == main_layer { "Main layer" } else { "Layer {layer + 1}" }
}

pub fn layers_text(layout: Layout, pairing: Pairing) -> Text {
  if pairing.layers.size == layout.layer_count { return "Every layer" }
  pairing.layers.map(layer_name).join(", ")
}

// The kind of input that an action needs, if `offered` won't do.
pub fn what_it_needs(action: Action, offered: Input?) -> Str {
  match action.gesture {
    :steer => "a joystick"
    :hold if not action.may_toggle => "a switch that you can hold"
    _ if offered is some(input) and is_too_late(action, input) =>
      "a short press, since it's needed constantly"
    else => "a switch"
  }
}

// Says what can't be held, if one of two jobs would set off the other's long press.
pub fn hold_clash(player: Player, mode: Mode, a: (Job, InputId), b: (Job, InputId)) -> Text? {
  for ((held, switch), (other, long)) in [(a, b), (b, a)] {
    if not sets_off(player, mode, held, switch, long) { continue }
    return "{player.input_name(switch)} for {mode.name_of(held)} would set off {mode.name_of(other)} on its long press"
  }

  none
}
