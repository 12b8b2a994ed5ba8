// The state of the Rehearse screen.
import ./comparing { plays_alike }
import ./drills { Move, drills_for }
import ./layout { Layout }
import ./player { InputId }
import ./rehearsal { Refusal, Rehearsal }
import ./state

// These keys work his first ten inputs, in the order that they're listed. A long press shares its
// switch's.
const keys: List<Text> = ["1", "2", "3", "4", "5", "6", "7", "8", "9", "0"]

const tap_time = 500ms

pub data Session {
  layout: Layout,
  drill_index: Int = 0,
  rehearsal: Rehearsal,
  refused: (InputId, Refusal)? = none,
  // This stays true after he lets go.
  is_done: Bool = false,
  passed: Set<Int> = Set(),
  // The switches whose keys may yet make a long press, each with the number of its timer.
  timers: Map<InputId, Int> = Map(),
  // The short presses that he made by letting such a key go. They stay on for a moment.
  taps: List<InputId> = [],
}

// There's one for each layout that he has rehearsed.
var sessions: List<Session> = []

var timer_count = 0

// What he has rehearsed only counts for the layout that he rehearsed it on, whatever is pinned or
// locked.
fn Session.is_for(self, layout: Layout) -> Bool {
  (was, mode) = (@layout.mode, layout.mode)
  @layout.player.is_same_as(layout.player)
    and was.name == mode.name
    and was.actions == mode.actions
    and was.combinations == mode.combinations
    and plays_alike(@layout, layout)
}

pub live session = @sessions.first_where(it => it.is_for(state.layout))
  else Session { layout: state.layout, rehearsal: @drills.first()?.start() else Rehearsal {} }

fn keep(take next: Session) {
  @sessions.retain(it => not it.is_for(state.layout))
  @sessions.push(next)
}

pub live drills = drills_for(state.layout)
pub live drill = @drills.get(@session.drill_index)

pub live hint = next_move(@session)

fn next_move(now: Session) -> Move? {
  if now.is_done { return none }
  current = try @drill

  // He has already let go of a stray tap.
  wanted = current.pairings(state.layout).map(it => it.input)
  held = now.rehearsal.held.filter(input => wanted.has(input) or not now.taps.has(input))
  current.next_move(state.layout, Rehearsal { ..now.rehearsal, held })
}

pub fn begin(drill_index: Int) {
  rehearsal = @drills[drill_index].start()
  keep(Session { layout: state.layout, drill_index, rehearsal, passed: @session.passed })
}

// He has one pointer, so a click holds an input down, and a second click lets it go.
pub fn click(input: InputId) {
  if not @session.rehearsal.held.has(input) { return press(input) }
  var next = copy @session
  next.release(input)
  keep(next)
}

fn press(input: InputId, is_tap: Bool = false) {
  var next = copy @session
  next.end_taps_against(input)
  if is_tap { next.taps.push(input) }
  next.refused = next.rehearsal.refusal(state.layout, input).map(why => (input, why))
  next.rehearsal = next.rehearsal.after_press(state.layout, input)
  if next.rehearsal.layer != @session.rehearsal.layer { next.timers.clear() }
  if @drill?.is_met(state.layout, next.rehearsal) == true {
    next.is_done = true
    next.passed.add(next.drill_index)
  }

  keep(next)
}

// A tap that's over isn't in the way of an input that it doesn't combine with.
fn Session.end_taps_against(edit self, input: InputId) {
  for tap in @taps.filter(it => not @layout.player.can_combine(it, input)) { @release(tap) }
}

fn Session.release(edit self, input: InputId) {
  @timers.retain((other, _) => other != input)
  @taps.retain(other => other != input)
  if not @rehearsal.held.has(input) { return }
  @rehearsal = @rehearsal.after_release(input)
  @refused = none
}

// This goes by the key's place, since what it types depends on Shift and on the keyboard's layout.
fn input_for(key: KeyEvent) -> InputId? {
  state.player.equipment().keys().get(try keys.find(try key.code.strip_prefix("Digit")))
}

pub fn key_for(input: InputId) -> Text? {
  keys.get(try state.player.equipment().keys().find(state.player.switch_of(input)))
}

// Every field that he types in is in a dialog, which keeps its keys to itself.
pub fn key_down(key: KeyEvent) {
  if not key.code.starts_with("Digit") or key.ctrl or key.alt or key.meta { return }

  // Otherwise the list of games would jump to one whose name starts with this digit.
  key.prevent_default()
  if key.repeat { return }
  input = input_for(key) else return
  long = @session.rehearsal.long_press_on(state.layout, input) else return press(input)
  time_long_press(input, long)
}

action time_long_press(switch: InputId, long: InputId) {
  overlap if running

  @timer_count += 1
  timer = copy @timer_count
  var next = copy @session
  next.end_taps_against(switch)
  next.timers[switch] = timer
  keep(next)

  await sleep(state.workspace.long_press_time.duration)
  is_still_down = @session.timers.get(switch) == timer
  for edit it in @sessions { it.timers.retain((_, other) => other != timer) }
  if is_still_down { press(long) }
}

pub fn key_up(key: KeyEvent) {
  input = input_for(key) else return
  is_short = @session.timers.has(input)
  release_everywhere(input)
  if state.player.long_press_on(input) is some(long) { release_everywhere(long) }
  if is_short { press(input, is_tap: true) }
}

// A tap lasts long enough to be seen, and to be joined by the other keys that he pressed with it.
task end_taps {
  run while @sessions.any(it => not it.taps.is_empty()) and @session.timers.is_empty()

  await sleep(tap_time)
  for tap in @sessions.flat_map(it => it.taps) { release_everywhere(tap) }
}

// He may have opened another mode since the key went down.
fn release_everywhere(input: InputId) {
  for edit it in @sessions { it.release(input) }
}

// A key that's let go in another window is never reported.
task release_on_blur {
  loop {
    await Window.wait_for(["blur"])
    for input in state.player.inputs.keys() { release_everywhere(input) }
  }
}
