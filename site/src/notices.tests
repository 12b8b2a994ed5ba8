import random
import ./comparing { is_marked_as_changed }
import ./drawing {
  add_something, disturb, game_without_long_presses, take_or_add_something, twin_games, wiring,
}
import ./fixtures { locked_example, random_mode, stick }
import ./game { Action, Gesture, Mode }
import ./locking { apply_change, lock_game, unlock_game }
import ./player { Input, InputId }
import ./sheet { lock_note, setting }
import ./wording { layer_name }

const soft_puff = InputId(2)
const head_switch = InputId(4)

test "he's told what a locked game lost, even if another game is open" {
  var workspace = locked_example()
  workspace.open_game(1)
  before = copy workspace
  apply_change(edit workspace, it => it.player.set_combinable(head_switch, soft_puff, false))
  expect lock_notices(before, workspace) == [
    Notice.changed(
      "Emberfall is still locked, but On foot changed. On foot: Lock on is now unplaced."
    ),
  ]
  expect layouts_without_reasons(workspace.player, workspace.games[0]).map(is_marked_as_changed)
    == [true, false, false]
}

test "one short notice tells of a change to many actions, or to several locked games" {
  var workspace = locked_example()
  has_two = each(true, false)
  if has_two {
    workspace.open_game(1)
    apply_change(edit workspace, lock_game)
  }

  before = copy workspace
  for id in [stick, soft_puff] { apply_change(edit workspace, it => it.remove_input(id)) }
  text = if has_two {
    "Emberfall and Switchback Rally are still locked, but have changed. Their sheets say where."
  } else {
    "Emberfall is still locked, but On foot, On horseback and Menus changed."
  }

  expect lock_notices(before, workspace) == [Notice.changed(text)]
}

test "whatever he adds, he gets no notice, and unlocking tells him whether any mode changed" {
  set_time_limit(300s)
  var rng = random.new(each(0..40))
  var workspace = twin_games(edit rng)
  apply_change(edit workspace, lock_game)
  locked = copy workspace
  for _ in 0..10 {
    add_something(edit workspace, edit rng)
    expect lock_notices(locked, workspace).is_empty()
  }

  before = copy workspace
  apply_change(edit workspace, unlock_game)
  [:unlocked(text)] = lock_notices(before, workspace) else panic("one game was unlocked")
  expect text.contains("No mode") == (wiring(workspace) == wiring(locked))
}

test "whatever he takes away, he's told just when a locked game changes" {
  set_time_limit(300s)
  var rng = random.new(each(0..60))
  var workspace = twin_games(edit rng)
  apply_change(edit workspace, lock_game)
  for _ in 0..8 {
    before = copy workspace
    take_or_add_something(edit workspace, edit rng)
    expect lock_notices(before, workspace).is_empty() == (wiring(workspace) == wiring(before))
  }
}

// One line of a mode's sheet, as his helper reads it. An unplaced action has no layer or input.
data Line { action: Text, words: Text = "", layer: Text = "", input: Text = "" }

fn lines_of(layout: Layout) -> List<Line> {
  var lines = layout.unplaced().map(job => Line { action: layout.mode.name_of(job) })
  for layer in 0..layout.layer_count {
    for id, input in layout.player.inputs {
      words = setting(layout, layer, id) else continue
      action = layout.mode.name_of(layout.job_at(layer, id) else continue)
      lines.push(Line { action, words, layer: layer_name(layer), input: input.name })
    }
  }

  lines
}

// Each mode's lines, by the mode's name.
data Sheet { modes: Map<Text, Set<Line>> }

fn sheet_of(workspace: Workspace, game: Game) -> Sheet {
  layouts = layouts_without_reasons(workspace.player, game)
  Sheet { modes: Map.of(layouts, it => (it.mode.name, Set.of(lines_of(it)))) }
}

fn differing_modes(a: Sheet, b: Sheet) -> Set<Text> {
  Set.of((a.modes.keys() + b.modes.keys()).filter(it => a.modes.get(it) != b.modes.get(it)))
}

// An input that's merely renamed gets a star, and is still the same one.
fn without_stars(take workspace: Workspace) -> Workspace {
  for id in workspace.player.inputs.keys() {
    workspace.player.inputs[id].name = workspace.player.inputs[id].name.replace("*", "")
  }

  workspace
}

// Everything that could truly be said of an action, or of the mode itself.
fn true_sentences(mode: Str, before: Sheet, after: Sheet) -> List<Text> {
  was = before.modes.get(mode) else return ["{mode} is new"]
  now = after.modes.get(mode) else return ["{mode} is gone"]
  var sentences = List<Text>()
  for line in was {
    if not now.any(it => it.action == line.action) { sentences.push("{line.action} is gone") }
  }

  for line in now {
    (name, had) = (line.action, was.keys().filter(it => it.action == line.action))
    if line.input == "" {
      if not had.has(line) { sentences.push("{name} is now unplaced") }
      continue
    }

    place = "{line.input} ({line.layer})"
    sentences.extend(["{name} is on {line.input}", "{name} is on {place}"])
    if had.is_empty() { continue }
    if had.all(it => it.input.replace("*", "") != line.input.replace("*", "")) {
      sentences.extend(["{name} moved to {line.input}", "{name} moved to {place}"])
    }

    if had.map(it => it.layer) != now.keys().filter(it => it.action == name).map(it => it.layer) {
      sentences.push("{name} moved to {line.layer}")
    }

    if had[0].words == line.words { continue }
    if line.words.ends_with("(toggle)") { sentences.push("{name} is now a toggle") }
    if line.words.ends_with("(hold)") { sentences.push("{name} is now held") }
  }

  sentences
}

fn names_in(list: Str) -> Set<Text> {
  Set.of(list.replace(" and ", ", ").split_text(", ").list().map(it => "{it}"))
}

fn game_named(workspace: Workspace, name: Str) -> Game? {
  workspace.games.first_where(it => it.name == name)
}

fn sheet_named(workspace: Workspace, name: Str) -> Sheet {
  sheet_of(workspace, game_named(workspace, name) else panic("there's no game called {name}"))
}

// The modes that he has to be told of, in a game that has kept its name.
fn changed_modes(name: Str, before: Workspace, after: Workspace) -> Set<Text> {
  differing_modes(sheet_named(without_stars(before), name), sheet_named(without_stars(after), name))
}

// Holds a notice against the sheets, and returns the games that it tells of.
fn expect_true(text: Str, before: Workspace, after: Workspace) -> Set<Text> {
  if text.cut_text(" locked, and ha") is (games, some(_)) {
    names = names_in(games.replace(" was", "").replace(" were", ""))
    for name in names { expect game_named(after, name) is none }

    return names
  }

  if text.cut_text(" are still locked, but have changed. ") is (games, some(rest)) {
    for name in names_in(games) {
      layouts =
        layouts_without_reasons(after.player, game_named(after, name) else panic("{name} is gone"))
      note = lock_note(layouts) else panic("{name} isn't locked")
      place = rest.cut_text("{name}: ").1 else note
      expect sheet_named(before, name) != sheet_named(after, name)
      expect changed_modes(name, before, after).all(mode => place.cut('.').0.contains(mode))
    }

    return names_in(games)
  }

  (name, some(rest)) = text.cut_text(" is ") else panic("this names no game: {text}")
  (was, now) = (sheet_named(before, name), sheet_named(after, name))
  (head, some(details)) = rest.cut_text(" changed.") else panic("this names no mode: {text}")
  expect head.starts_with("still locked, but ") == (game_named(after, name)?.is_locked() == true)
  modes = names_in(head.replace("still locked, but ", "").replace("unlocked. ", ""))
    .filter(it => it != "No mode")
  expect modes.has_all(changed_modes(name, before, after))
  expect differing_modes(was, now).has_all(modes)
  var mode = ""
  for sentence in details.split('.') {
    (first, said) = sentence.trim().cut_text(": ")
    if said is not none { mode = first }
    subjects = modes.filter(it => it == mode or first.starts_with("{it} is "))
    expect first == "" or subjects.any(it => true_sentences(it, was, now).has(said else first))
  }

  Set.of(["{name}"])
}

// Has two locked games, and no name twice, as the forms see to.
fn two_locked_games(edit rng: random.Rng) -> Workspace {
  var workspace = game_without_long_presses(edit rng)
  workspace.games.push(Game { name: "Other", modes: [random_mode(edit rng, 5)] })
  for at in 0..2 {
    workspace.open_game(at)
    for index, edit mode in workspace.game().modes { mode.name = "Mode {index}" }

    lock_game(edit workspace)
  }

  workspace
}

// Changes anything that a sheet shows. Whatever's new is called `name`, and may reuse an id.
fn rework(edit workspace: Workspace, name: Str, edit rng: random.Rng) {
  workspace.open_game(rng.below(workspace.games.size))
  workspace.chosen_mode = rng.below(workspace.game().modes.size)
  unlock_game(edit workspace)
  action = workspace.mode().actions.key_at(rng.below(workspace.mode().actions.size))
  id = workspace.player.inputs.key_at(1 + rng.below(workspace.player.inputs.size - 1))
  (player, input) = (copy workspace.player, copy workspace.player.inputs[id])
  match rng.below(12) {
    0 => workspace.game().name = name
    1 => if workspace.games.size > 1 { workspace.remove_game() }
    2 => workspace.add_mode(Mode { ..random_mode(edit rng, 3), name })
    3 => if workspace.game().modes.size > 1 { workspace.remove_mode() }
    4 => workspace.change_mode(mode => mode.name = name)
    5 => workspace.change_mode(mode => {
      mode.remove_action(action)
      _ = mode.add_action(Action { name })
    })
    6 => workspace.change_mode(mode => mode.actions[action].gesture = Gesture.all[rng.below(2)])
    7 => {
      starred = Input { ..input, name: "{input.name}*" }
      _ = workspace.change_input(id, starred, can_long_press: false)
    }
    8 => {
      apply_change(edit workspace, it => it.remove_input(id))
      _ = workspace.player.add_input(Input { name, source: input.source })
      (workspace.player.pairs, workspace.player.habits) = (player.pairs, player.habits)
    }
    9 => workspace.player.set_combinable(id, stick, not player.can_combine(id, stick))
    else => disturb(edit workspace, edit rng)
  }

  if rng.below(8) > 0 { lock_game(edit workspace) }
}

test "whatever takes the place of his work, he's told of each locked sheet that differs, and truly" {
  set_time_limit(300s)
  var rng = random.new(each(0..150))
  var before = two_locked_games(edit rng)
  var after = copy before
  for step in 0..1 + rng.below(4) {
    if rng.below(2) == 0 {
      apply_change(edit before, it => rework(edit it, "New {step}", edit rng))
    } else {
      apply_change(edit after, it => rework(edit it, "New {step}", edit rng))
    }
  }

  var told = Set<Text>()
  for notice in lock_notices(before, after) {
    text = match notice {
      :unlocked(text) | :changed(text) => text
    }

    told.add_all(expect_true(text, before, after))
  }

  expect told.all(name => game_named(before, name)?.is_locked() == true)
  for was in before.games.filter(it => it.is_locked() and not told.has(it.name)) {
    heirs = after.games.filter(it => it.name == was.name or game_named(before, it.name) is none)
    sheet = sheet_of(without_stars(before), was)
    expect heirs.any(it => it.is_locked() and sheet_of(without_stars(after), it) == sheet)
  }
}
