// Small phrases that several screens share.
import ./layout { Layout, Pairing, main_layer }

pub fn listed(names: [Text], word: Str = "and") -> Text {
  last = names.last() else return ""
  if names.size == 1 { last } else { "{names[..names.size - 1].join(", ")} {word} {last}" }
}

expect listed(["a"]) == "a" and listed(["a", "b", "c"]) == "a, b and c"

pub fn layer_name(layer: Int) -> Text {
  if layer == main_layer { "Main layer" } else { "Layer {layer + 1}" }
}

pub fn layers_text(layout: Layout, pairing: Pairing) -> Text {
  if pairing.layers.size == layout.layer_count { return "Every layer" }
  pairing.layers.map(layer_name).join(", ")
}
