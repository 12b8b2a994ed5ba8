// The words of the setup sheet, which are the same on the screen, on paper and in the file.
import ./comparing { is_marked_as_changed }
import ./figures { familiarity }
import ./game { ActionId, Combination }
import ./layout { Layout, Pairing }
import ./player { InputId, LongPressTime }
import ./reasons { why_unplaced }
import ./rehearsal { layer_after }
import ./wording { layer_name, listed }

// What to set an input to on a layer, or none if it does nothing there.
pub fn setting(layout: Layout, layer: Int, input: InputId) -> Text? {
  require 0 <= layer < layout.layer_count
  claim match pairing_at(layout, layer, input) {
    some(pairing) => result is some(words) and words == words_for(layout, pairing, layer)
    none => result is none
  }

  job = try layout.job_at(layer, input)
  action = try layout.mode.action(job)
  if job == :next_layer { return "Go to {layer_name(layer_after(layout, layer))}" }
  if layout.is_toggle(job) { return "{action.name} (toggle)" }
  if action.gesture == :hold { "{action.name} (hold)" } else { action.name }
}

spec fn pairing_at(layout: Layout, layer: Int, input: InputId) -> Pairing? {
  layout.pairings.first_where(it => it.input == input and it.layers.has(layer))
}

// What the sheet has to say, from what he entered. This shares no helper with the code.
spec fn words_for(layout: Layout, pairing: Pairing, layer: Int) -> [u8] {
  match pairing.job {
    :pause => "Pause"
    :next_layer if layer == layout.layer_count - 1 => "Go to Main layer"
    :next_layer => "Go to Layer {layer + 2}"
    :action(id) => {
      action = layout.mode.actions.get(id) else return ""
      if action.gesture != :hold { return action.name }
      can_hold = layout.player.inputs.get(pairing.input)?.can_hold == true
        and not meets_its_long_press(layout, pairing)
        and not (action.may_toggle and layout.mode.lock?.toggles.has(pairing.job) == true)
      if can_hold { "{action.name} (hold)" } else { "{action.name} (toggle)" }
    }
  }
}

spec fn meets_its_long_press(layout: Layout, pairing: Pairing) -> Bool {
  any it in layout.pairings {
    layout.player.inputs.get(it.input)?.long_press_of == pairing.input
      and any layer in pairing.layers { it.layers.has(layer) }
  }
}

// The inputs that get a row on the screen and on paper, which are all those that do something.
pub fn used_inputs(layout: Layout) -> List<InputId> {
  claim every input: InputId {
    result.has(input) == any it in layout.pairings { it.input == input }
  }

  layout.player.inputs.keys().filter(id => layout.pairings.any(it => it.input == id))
}

pub data Notes { heading: Text, lines: List<Text> }

pub fn notes_for(layout: Layout) -> List<Notes> {
  // Each unplaced action has a line that begins with its name, and nothing else is called unplaced.
  claim lines_under(result, "Unplaced").size == layout.unplaced().size
  claim every at, job in layout.unplaced() {
    "{layout.mode.name_of(job)}: ".bytes.is_prefix_of(lines_under(result, "Unplaced")[at].bytes)
  }

  claim lines_under(result, "Needed together").size == layout.mode.combinations.size
  claim every at, combination in layout.mode.combinations {
    lines_under(result, "Needed together")[at] == combination_line(layout, combination)
  }

  unplaced = layout.unplaced().map(job => "{layout.mode.name_of(job)}: {why_unplaced(layout, job)}")
  together = layout.mode.combinations.map(it => combination_line(layout, it))
  notes = [
    Notes { heading: "Unplaced", lines: unplaced },
    Notes { heading: "Needed together", lines: together },
    Notes { heading: "Different from usual", lines: changed_habits(layout) },
  ]
  notes.filter(it => not it.lines.is_empty())
}

spec fn lines_under(notes: [Notes], heading: Str) -> [Text] {
  found = notes.first_where(it => it.heading == heading) else return []
  found.lines
}

// The actions, then their inputs in the same order, and then a layer on which they all work.
fn combination_line(layout: Layout, combination: Combination) -> Text {
  claim result == written_combination(layout, combination)

  title = layout.mode.title_of(combination)
  layer = layout.layer_for(combination) else return "{title}: incomplete"
  pairings = combination.jobs().filter_map(job => layout.pairing_of(job))
  inputs = pairings.map(it => layout.player.input_name(it.input)).join(" + ")
  if layout.layer_count > 1 {
    "{title}: {inputs} ({layer_name(layer)})"
  } else {
    "{title}: {inputs}"
  }
}

fn changed_habits(layout: Layout) -> List<Text> {
  var lines = List<Text>()
  for pairing in layout.pairings {
    :moved_from(habit) = familiarity(layout, pairing) else continue
    (now, usual) = (layout.player.input_name(pairing.input), layout.player.input_name(habit))
    lines.push("{layout.mode.name_of(pairing.job)}: {now}, not {usual}")
  }

  lines
}

pub const legend =
  "A toggle turns on with one press and off with the next. A layer stays on until you change it."

// What goes under the title. It gives the time if any mode uses a long press.
pub fn introduction(layouts: [Layout], time: LongPressTime) -> Text {
  claim result == written_introduction(layouts, time)

  if not layouts.any(it => it.uses_long_press()) { return legend }
  "{legend} A long press takes {time.label}."
}

spec fn written_introduction(layouts: [Layout], time: LongPressTime) -> [u8] {
  has_any = any layout in layouts {
    any it in layout.pairings {
      layout.player.inputs.get(it.input)?.long_press_of is not none
    }
  }

  if not has_any { return legend.bytes }
  match time {
    :half_second => legend.bytes + " A long press takes 0.5 seconds.".bytes
    :one_second => legend.bytes + " A long press takes 1 second.".bytes
    :two_seconds => legend.bytes + " A long press takes 2 seconds.".bytes
  }
}

// What the screens and the file say of a locked game. It's none for an unlocked one.
pub fn lock_note(layouts: [Layout]) -> Text? {
  claim match result {
    some(note) => "This game is locked".bytes.is_prefix_of(note.bytes)
    none => true
  }

  claim (result is not none) == every it in layouts { it.mode.lock is not none }

  if not layouts.all(it => it.mode.is_locked()) { return none }
  changed = layouts.filter(is_marked_as_changed).map(it => it.mode.name)
  if changed.is_empty() {
    return "This game is locked, so its pairings stay as they are."
  }

  "This game is locked, but {listed(changed)} had to change with your inputs. Check the adapter against the sheet."
}

fn lock_line(layouts: [Layout]) -> Text {
  claim result == written_lock(layouts)

  if lock_note(layouts) is some(note) { "{note}\n" } else { "" }
}

spec fn written_lock(layouts: [Layout]) -> [u8] {
  note = lock_note(layouts) else return ""
  note.bytes + "\n".bytes
}

pub fn sheet_text(game_name: Str, layouts: [Layout], time: LongPressTime) -> Text {
  claim result
    == "Setup sheet for {game_name}\n".bytes
      + written_lock(layouts)
      + written_introduction(layouts, time)
      + "\n".bytes
      + layouts.flat_map(layout => mode_text(layout).bytes)

  var text = "Setup sheet for {game_name}\n{lock_line(layouts)}{introduction(layouts, time)}\n"
  for layout in layouts { text.add(mode_text(layout)) }

  text
}

fn mode_text(layout: Layout) -> Text {
  claim result
    == "\n== {layout.mode.name} ==\n".bytes
      + range_list(0, layout.layer_count).flat_map(layer => written_layer(layout, layer))
      + notes_for(layout).flat_map(notes => written_notes(notes))

  var text = "\n== {layout.mode.name} ==\n"
  for layer in 0..layout.layer_count { text.add(layer_text(layout, layer)) }
  for notes in notes_for(layout) { text.add(notes.as_text()) }

  text
}

fn layer_text(layout: Layout, layer: Int) -> Text {
  require 0 <= layer < layout.layer_count
  claim result == written_layer(layout, layer)

  var text = "\n{layer_name(layer)}\n"
  for id in layout.player.inputs.keys() {
    words = setting(layout, layer, id) else continue
    text.add("  {layout.player.input_name(id)}: {words}\n")
  }

  text
}

fn Notes.as_text(self) -> Text {
  claim result == written_notes(self)

  var text = "\n{@heading}\n"
  for line in @lines { text.add("  {line}\n") }

  text
}

// In the file, a layer has a line for each input that does something on it, and no other lines.
spec fn written_layer(layout: Layout, layer: Int) -> [u8] {
  "\n".bytes
    + title_of_layer(layer)
    + "\n".bytes
    + layout.player.inputs.keys().flat_map(input => written_setting(layout, layer, input))
}

spec fn title_of_layer(layer: Int) -> [u8] {
  if layer == 0 { "Main layer" } else { "Layer {layer + 1}" }
}

spec fn written_setting(layout: Layout, layer: Int, id: InputId) -> [u8] {
  pairing = pairing_at(layout, layer, id) else return ""
  input = layout.player.inputs.get(id) else return ""
  "  {input.name}: ".bytes + words_for(layout, pairing, layer) + "\n".bytes
}

spec fn written_notes(notes: Notes) -> [u8] {
  "\n{notes.heading}\n".bytes + notes.lines.flat_map(line => "  {line}\n".bytes)
}

spec fn written_combination(layout: Layout, combination: Combination) -> [u8] {
  title = combination.actions.map(id => layout.mode.name_of(:action(id))).join(" + ")
  layer = layout.layer_for(combination) else return title + ": incomplete".bytes
  inputs = combination.actions.map(id => input_name_for(layout, id)).join(" + ")
  place = if layout.layer_count == 1 {
    "".bytes
  } else {
    " (".bytes + title_of_layer(layer) + ")".bytes
  }

  title + ": ".bytes + inputs + place
}

spec fn input_name_for(layout: Layout, id: ActionId) -> Text {
  pairing = layout.pairing_of(:action(id)) else return ""
  layout.player.input_name(pairing.input)
}
