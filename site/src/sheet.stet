// The words of the setup sheet, which are the same on the screen, on paper and in the file.
import ./game { Combination }
import ./layout { Layout }
import ./player { InputId }
import ./reasons { familiarity, why_unplaced }
import ./rehearsal { layer_after }
import ./wording { layer_name }

// What to set an input to on a layer, or none if it does nothing there.
pub fn setting(layout: Layout, layer: Int, input: InputId) -> Text? {
  job = try layout.job_at(layer, input)
  action = try layout.mode.action(job)
  if job == :next_layer { return "Go to {layer_name(layer_after(layout, layer))}" }
  if layout.is_toggle(job) { return "{action.name} (toggle)" }
  if action.gesture == :hold { "{action.name} (hold)" } else { action.name }
}

pub data Notes { heading: Text, lines: List<Text> }

pub fn notes_for(layout: Layout) -> List<Notes> {
  unplaced = layout.unplaced().map(job => "{layout.mode.name_of(job)}: {why_unplaced(layout, job)}")
  together = layout.mode.combinations.map(it => combination_line(layout, it))
  notes = [
    Notes { heading: "Unplaced", lines: unplaced },
    Notes { heading: "Needed together", lines: together },
    Notes { heading: "Different from usual", lines: changed_habits(layout) },
  ]
  notes.filter(it => not it.lines.is_empty())
}

fn combination_line(layout: Layout, combination: Combination) -> Text {
  title = layout.mode.title_of(combination)
  layer = layout.layer_for(combination) else return "{title}: incomplete"
  pairings = combination.jobs().filter_map(job => layout.pairing_of(job))
  inputs = pairings.map(it => layout.player.input_name(it.input)).join(" + ")
  if layout.layer_count > 1 {
    "{title}: {inputs} ({layer_name(layer)})"
  } else {
    "{title}: {inputs}"
  }
}

fn changed_habits(layout: Layout) -> List<Text> {
  var lines = List<Text>()
  for pairing in layout.pairings {
    :moved_from(habit) = familiarity(layout, pairing) else continue
    (now, usual) = (layout.player.input_name(pairing.input), layout.player.input_name(habit))
    lines.push("{layout.mode.name_of(pairing.job)}: {now}, not {usual}")
  }

  lines
}

pub const legend =
  "A toggle turns on with one press and off with the next. A layer stays on until you change it."

pub fn sheet_text(game_name: Str, layouts: [Layout]) -> Text {
  var text = "Setup sheet for {game_name}\n{legend}\n"
  for layout in layouts {
    text.add("\n== {layout.mode.name} ==\n")
    for layer in 0..layout.layer_count { text.add(layer_notes(layout, layer).as_text()) }
    for notes in notes_for(layout) { text.add(notes.as_text()) }
  }

  text
}

fn layer_notes(layout: Layout, layer: Int) -> Notes {
  var lines = List<Text>()
  for id, input in layout.player.inputs {
    if setting(layout, layer, id) is some(job) { lines.push("{input.name}: {job}") }
  }

  Notes { heading: layer_name(layer), lines }
}

fn Notes.as_text(self) -> Text { "\n{@heading}\n{@lines.map(line => "  {line}\n").join("")}" }
